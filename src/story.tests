import ./workday { Repair }

const nine = 9 * clock.hour
const no_repair = Repair { car: 0, from: clock.opening, until: clock.opening }

// Only car A has any floor but the first in its zone.
fn one_car(rules: Str) -> Rulebook {
  idle = `{"zone":{"low":1,"high":1}}`
  period = "\"from\":\"07:00\",\"cars\":[\{},{idle},{idle},{idle}],\"rules\":[{rules}]"
  json.decode<Rulebook>("\{\"periods\":[\{{period}}]}")
}

fn group(size: Size, arrives: Int, from: Floor, to: Floor) -> List<Passenger> {
  List.filled_by(size, person => Passenger { person, arrives, from, to })
}

// Returns the story of the day's last passenger.
fn last_story(rules: Str, passengers: [Passenger], repair: Repair = no_repair) -> List<Text> {
  (rulebook, today) = (one_car(rules), Workday { passengers, repair })
  trip = day.play(rulebook, today).first_where(trip => trip.passenger == passengers.last())
    else panic("every passenger has a trip")
  tell(trip, rulebook, today).lines.map(line => "{line.at} {line.text}")
}

test "someone who's left behind by a full car" {
  expect last_story(`{"pick":"nearest"}`, group(13, nine, 0, 8)) == [
    "09:00:00 Mei came to the elevators at the lobby, behind 12 people, heading for the cafeteria.",
    "09:00:00 Rule 1 of the 07:00:00 period sent car A, from the lobby with nobody aboard.",
    "09:00:14 Car A came and filled up, leaving Mei at the front of the queue.",
    "09:00:15 The button was lit, but no rule of the 07:00:00 period sent a car.",
    "09:00:39 Rule 1 of the 07:00:00 period sent car A, from the cafeteria with 11 aboard.",
    "09:01:13 Mei stepped into car A, after waiting 1 min 13 s.",
    "09:01:37 Mei got out at the cafeteria, after a ride of 24 s.",
  ]
}

test "someone whose car fills up on the way, and goes past" {
  story = last_story(`{"pick":"nearest"}`, group(12, nine, 0, 8) + group(1, nine + 5, 3, 4))
  expect story[1..5] == [
    "09:00:05 Rule 1 of the 07:00:00 period sent car A, from the lobby with 2 aboard.",
    "09:00:15 Car A filled up on the way, and gave the call back.",
    "09:00:15 The button was lit, but no rule of the 07:00:00 period sent a car.",
    "09:00:25 Car A went up past Amara with no room.",
  ]
}

test "someone whose car has other stops to make first" {
  passengers = group(1, nine, 0, 2) + [Passenger { person: 1, arrives: nine + 5, from: 6, to: 0 }]
  rules = `{"calls":{"lit_for_at_least":10},"pick":"nearest"},{"pick":"nearest"}`
  expect last_story(rules, passengers)[1..5] == [
    "09:00:05 Rule 2 of the 07:00:00 period sent car A, from the lobby with 1 aboard.",
    "09:00:15 Rule 1 of the 07:00:00 period took over, and kept car A.",
    "09:00:29 By now car A had made 1 other stop.",
    "09:00:31 Bruno stepped into car A, after waiting 26 s.",
  ]
}

test "someone who comes when a car is already on its way" {
  // Car A is sent while it's empty, as the rule demands, and then takes in three at the lobby.
  first = Passenger { person: 3, arrives: nine + 1, from: 6, to: 0 }
  second = Passenger { ..first, person: 4, arrives: nine + 15 }
  rules = `{"cars":{"load_at_most":0},"pick":"nearest"}`
  expect last_story(rules, group(3, nine, 0, 2) + [first, second])[..2] == [
    "09:00:15 Elif came to the elevators at floor 6, behind 1 person, heading for the lobby.",
    "09:00:15 Rule 1 of the 07:00:00 period had already sent car A, now at floor 2 with 3 aboard.",
  ]
}

test "someone who's ignored all day" {
  repair = Repair { car: 2, from: 10 * clock.hour, until: 11 * clock.hour }
  expect last_story("", group(1, nine, 5, 0), repair) == [
    "09:00:00 Amara came to the elevators at floor 5, heading for the lobby.",
    "09:00:00 The button was lit, but no rule of the 07:00:00 period sent a car.",
    "10:00:00 Car C was taken out for repairs.",
    "11:00:00 Car C came back into service.",
    "20:00:00 The building closed. Amara was still waiting, after 11 h 0 min.",
  ]
}

test "someone who's picked up just before closing" {
  story = last_story(
    `{"calls":{"lit_for_at_least":3590},"pick":"nearest"}`,
    group(1, 19 * clock.hour, 0, 15),
  )
  expect story.last() == "20:00:00 The building closed with Amara still in the car."
}

test "a long story keeps its start and its end" {
  lines =
    List.filled_by(100, index => Line { at: WallTime { second: nine + index }, text: "{index}" })
  told = abridged(lines).map(line => line.text)
  expect told.size == 21 and told[13] == "13" and told[15] == "94" and told[20] == "99"
  expect told[14] == "It went on like this, for 80 more lines."
  expect abridged(lines[..21]) == lines[..21]
}
