// What stories call the tower's people, floors and cars.
import ./tower { CarIndex, Floor }

const first_names: List<Text> = [
  "Amara", "Bruno", "Carmen", "Dmitri", "Elif", "Farid", "Greta", "Hiro", "Ines", "Jonas",
  "Keisha", "Luca", "Mei", "Nadia", "Omar", "Priya", "Quentin", "Rosa", "Sven", "Tomas", "Uma",
  "Viktor", "Wanda", "Ximena", "Yusuf", "Zoe", "Anders", "Bianca", "Chidi",
]

const last_names: List<Text> = [
  "Abbott", "Baptiste", "Chen", "Dube", "Eriksen", "Fontaine", "Garcia", "Haddad", "Ito",
  "Jansen", "Kowalski", "Lindqvist", "Mbeki", "Novak", "Okafor", "Patel", "Quinn", "Rossi",
  "Silva", "Tanaka", "Ueda", "Varga", "Walsh", "Xu", "Yilmaz", "Zeller", "Adeyemi", "Brandt",
  "Costa", "Duarte", "Esposito", "Farouk",
]

pub fn first_name(person: Size) -> Text { first_names[person % first_names.size] }

pub fn full_name(person: Size) -> Text {
  "{first_name(person)} {last_names[person % last_names.size]}"
}

pub fn car(index: CarIndex) -> Text { ["A", "B", "C", "D"][index] }

pub fn floor(number: Floor) -> Text {
  match number {
    tower.lobby => "the lobby"
    tower.cafeteria => "the cafeteria"
    else => "floor {number}"
  }
}

pub fn load(riders: Int) -> Text {
  if riders == 0 { "nobody aboard" } else { "{riders} aboard" }
}

pub fn duration(seconds: Int) -> Text {
  (hours, minutes) = (seconds / 3600, seconds % 3600 / 60)
  if hours > 0 { return "{hours} h {minutes} min" }
  if minutes > 0 { "{minutes} min {seconds % 60} s" } else { "{seconds} s" }
}

expect [59, 60, 3599, 3660].map(seconds => duration(seconds))
  == ["59 s", "1 min 0 s", "59 min 59 s", "1 h 1 min"]
