// Rulebooks, cars and waits for the tests of several modules.
import json { Json }
import ./car
import ./clock { WallTime }
import ./panel { CarReading }
import ./passenger { Passenger }
import ./rulebook { Period, Posting, Rule, Rulebook }
import ./tower { Direction, Floor }
import ./trip { Trip }
import ./waits { Waits }
import ./workday { Repair }

pub const rush_hours_json: [u8] = embed "../examples/rush-hours.json"

// Returns a rulebook with one period.
pub fn all_day(rules: [Rule], cars: [Posting; 4] = [Posting {}; 4]) -> Rulebook {
  Rulebook { periods: [Period { from: WallTime { second: clock.opening }, cars, rules }] }
}

data Listed is Json { rules: List<Rule> }

// Reads rules that are written in JSON, with commas between them.
pub fn read_rules(list: Str) -> List<Rule> { json.decode<Listed>("\{\"rules\":[{list}]}").rules }

// It ends as it starts, so no car is ever out.
pub const no_repair = Repair { car: 0, from: clock.opening, until: clock.opening }

// `riders` has the floor that each is going to.
pub fn car_at(floor: Floor, heading: Direction? = none, riders: [Floor] = []) -> CarReading {
  var buttons = [false; tower.floor_count]
  for stop in riders { buttons[stop] = true }
  height = floor * car.seconds_per_floor
  CarReading { height, heading, load: riders.size, buttons, is_in_service: true }
}

// Returns the figures for a day whose passengers waited this many seconds.
pub fn waited(seconds: [Int]) -> Waits {
  passenger = Passenger { person: 0, arrives: clock.opening, from: 0, to: 1 }
  waits.of(seconds.map(wait => Trip { passenger, fate: :riding(clock.opening + wait) }))
}
