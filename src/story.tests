import ./rulebook { CarFilter, Floors, Period, Posting, Rule, Rules }
import ./rushes { Group, rush }
import ./samples { all_day, no_repair, read_rules }
import ./workday { Repair }

const nine = 9 * clock.hour

const aside = Posting { zone: Floors { low: 1, high: 1 } }

// Only car A has any floor but the first in its zone.
const only_car_a = [Posting {}, aside, aside, aside]

fn group(size: Size, arrives: Int, from: Floor, to: Floor) -> List<Passenger> {
  List.filled_by(size, person => Passenger { person, arrives, from, to })
}

// Returns the story of the day's last passenger.
fn last_story(rules: Str, passengers: [Passenger], repair: Repair = no_repair) -> List<Text> {
  (rulebook, today) = (all_day(read_rules(rules), only_car_a), Workday { passengers, repair })
  trip = day.play(rulebook, today).trips.first_where(trip => trip.passenger == passengers.last())
    else panic("every passenger has a trip")
  tell(trip, rulebook, today).lines.map(line => "{line.at} {line.text}")
}

test "someone who's left behind by a full car" {
  expect last_story(`{"pick":"nearest"}`, group(13, nine, 0, 8)) == [
    "09:00:00 Mei came to the elevators at the lobby, behind 12 people, heading for the cafeteria.",
    "09:00:00 Rule 1 of the 07:00:00 period sent car A, from the lobby with nobody aboard.",
    "09:00:14 Car A came and filled up, leaving Mei at the front of the queue.",
    "09:00:15 The button was lit, but no rule of the 07:00:00 period sent a car.",
    "09:00:39 Rule 1 of the 07:00:00 period sent car A, from the cafeteria with 11 aboard.",
    "09:01:13 Mei stepped into car A, after waiting 1 min 13 s.",
    "09:01:37 Mei got out at the cafeteria, after a ride of 24 s.",
  ]
}

test "someone whose car fills up on the way, and goes past" {
  story = last_story(`{"pick":"nearest"}`, group(12, nine, 0, 8) + group(1, nine + 5, 3, 4))
  expect story[1..5] == [
    "09:00:05 Rule 1 of the 07:00:00 period sent car A, from the lobby with 2 aboard.",
    "09:00:15 Car A filled up on the way, and gave the call back.",
    "09:00:15 The button was lit, but no rule of the 07:00:00 period sent a car.",
    "09:00:25 Car A went up past Amara with no room.",
  ]
}

test "someone whose car has other stops to make first" {
  passengers = group(1, nine, 0, 2) + [Passenger { person: 1, arrives: nine + 5, from: 6, to: 0 }]
  rules = `{"calls":{"lit_for_at_least":10},"pick":"nearest"},{"pick":"nearest"}`
  expect last_story(rules, passengers)[1..5] == [
    "09:00:05 Rule 2 of the 07:00:00 period sent car A, from the lobby with 1 aboard.",
    "09:00:15 Rule 1 of the 07:00:00 period took over, and kept car A.",
    "09:00:29 By now car A had made 1 other stop.",
    "09:00:31 Bruno stepped into car A, after waiting 26 s.",
  ]
}

test "someone who comes when a car is already on its way" {
  // Car A is sent while it's empty, as the rule demands, and then takes in three at the lobby.
  first = Passenger { person: 3, arrives: nine + 1, from: 6, to: 0 }
  second = Passenger { ..first, person: 4, arrives: nine + 15 }
  rules = `{"cars":{"load_at_most":0},"pick":"nearest"}`
  expect last_story(rules, group(3, nine, 0, 2) + [first, second])[..2] == [
    "09:00:15 Elif came to the elevators at floor 6, behind 1 person, heading for the lobby.",
    "09:00:15 Rule 1 of the 07:00:00 period had already sent car A, now at floor 2 with 3 aboard.",
  ]
}

test "someone who's ignored all day" {
  repair = Repair { car: 2, from: 10 * clock.hour, until: 11 * clock.hour }
  expect last_story("", group(1, nine, 5, 0), repair) == [
    "09:00:00 Amara came to the elevators at floor 5, heading for the lobby.",
    "09:00:00 The button was lit, but no rule of the 07:00:00 period sent a car.",
    "10:00:00 Car C was taken out for repairs.",
    "11:00:00 Car C came back into service.",
    "20:00:00 The building closed. Amara was still waiting, after 11 h 0 min.",
  ]
}

test "someone who's picked up just before closing" {
  story = last_story(
    `{"calls":{"lit_for_at_least":3590},"pick":"nearest"}`,
    group(1, 19 * clock.hour, 0, 15),
  )
  expect story.last() == "20:00:00 The building closed with Amara still in the car."
}

test "a long story keeps its start and its end" {
  lines =
    List.filled_by(100, index => Line { at: WallTime { second: nine + index }, text: "{index}" })
  told = abridged(lines).map(line => line.text)
  expect told.size == 21 and told[13] == "13" and told[15] == "94" and told[20] == "99"
  expect told[14] == "It went on like this, for 80 more lines."
  expect abridged(lines[..21]) == lines[..21]
}

// Whether a line says what happened in the second between `before` and `after`. A new kind of line
// is taken for false until it's added here.
fn is_true(text: Str, who: Passenger, book: Rulebook, before: Day, after: Day) -> Bool {
  (landing, now) = (who.landing(), before.building.now)
  (had, has) = (before.dispatcher.assignment(landing), after.dispatcher.assignment(landing))
  is_lit = before.building.calls.any(call => call.landing == landing)
  names_rule = names(text, has, book, after)
  if text.contains("came to the elevators") { return now == who.arrives }
  if text.contains("went on like this") { return true }
  if text.contains("no rule") { return is_lit and has is none }

  index = named_car(text) else return is_alighting(text, who, before, after)
  (was, now_is) = (before.building.cars[index], after.building.cars[index])
  shows_load = text.ends_with(" with {wording.load(was.riders.size)}.")
    or (was.is_full() and text.ends_with(" with no room."))
  shows_car = shows_load and text.contains(wording.floor(was.height / car.seconds_per_floor))
  is_here = was.floor() == who.from
  repair = before.building.workday.repair

  if text.contains("had already sent") {
    is_lit and had?.car == index and names(text, had, book, before) and shows_car
  } else if text.contains("period sent") {
    had?.car != index and has?.car == index and names_rule and shows_car
  } else if text.contains("took over") {
    had != has and had?.car == index and has?.car == index and names_rule
  } else if text.contains("gave the call back") {
    had?.car == index and has?.car != index and was.is_full()
  } else if text.contains("other stop") {
    had?.car == index and has?.car != index
  } else if text.contains("came and filled up") {
    is_here and not was.is_full() and now_is.is_full() and not carries(now_is, who)
  } else if text.contains("went {landing.direction.name} past") {
    is_here and now_is.floor() is none and now_is.heading == landing.direction and shows_load
  } else if text.contains("stepped into") {
    not carries(was, who) and carries(now_is, who)
  } else if text.contains("was out for repairs") {
    repair.takes_out(index, now)
  } else if text.contains("was taken out") {
    (repair.car, repair.from) == (index, now)
  } else {
    text.contains("came back") and (repair.car, repair.until) == (index, now)
  }
}

fn names(text: Str, assignment: Assignment?, book: Rulebook, day: Day) -> Bool {
  assignment is some(held)
    and text.starts_with("Rule {held.rule + 1} of the {book.periods[day.dispatcher.period].from} ")
}

fn named_car(text: Str) -> CarIndex? {
  for index in 0..tower.car_count {
    if text.contains("ar {wording.car(index)}") { return index }
  }

  none
}

fn carries(one: Car, who: Passenger) -> Bool { one.riders.any(rider => rider.passenger == who) }

fn is_alighting(text: Str, who: Passenger, before: Day, after: Day) -> Bool {
  text.contains("got out at {wording.floor(who.to)}")
    and before.building.cars.any(one => carries(one, who))
    and not after.building.cars.any(one => carries(one, who))
}

// Returns the lines of a delivered passenger's story that a replay of the day doesn't bear out.
fn false_lines(trip: Trip, book: Rulebook, today: Workday) -> List<Text> {
  var day = Day(today), found = List<Text>()
  for line in tell(trip, book, today).lines {
    while day.building.now < line.at.second { day.step(book) }
    var next = copy day
    next.step(book)
    if not is_true(line.text, trip.passenger, book, day, next) {
      found.push("{line.at} {line.text}")
    }
  }

  found
}

test "every line of a story happened, in the second that it gives" (
  groups: List<Group>,
  early: Rules,
  late: Rules,
  cars: [Posting; 4],
  change: u8,
) {
  catch_all = Rule { cars: CarFilter { in_zone: false }, pick: :nearest }
  book = Rulebook {
    periods: [
      Period { from: WallTime { second: clock.opening }, rules: early },
      Period {
        from: WallTime { second: clock.opening + 1 + Int(change) },
        cars,
        rules: late.first_items(15) + [catch_all],
      },
    ],
  }

  // Each group has a straggler, who finds the button lit or just answered.
  first = groups.first_items(8)
  today = rush(first + first.map(one => Group { ..one, after: one.after +% 7, size: 0 }))
  for trip in day.play(book, today).trips { expect false_lines(trip, book, today) == [] }
}

test "the stories of a real workday's longest waits are true" {
  today = workday.draw(1)
  for trip in day.play(rulebook.house, today).trips
      .sorted_by(trip => -trip.wait())
      .first_items(10) {
    expect false_lines(trip, rulebook.house, today) == []
  }
}
