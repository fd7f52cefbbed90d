import ./car
import ./clock
import ./rulebook { CallFilter, Floors, Pick, Posting, Rule }
import ./rushes { Group, rush }
import ./samples { all_day, no_repair }
import ./workday { Repair }

test "one trip takes as long as the machinery says" {
  passenger = Passenger { person: 0, arrives: 9 * clock.hour, from: 10, to: 4 }
  trips = play(rulebook.house, Workday { passengers: [passenger], repair: no_repair }).trips

  // Ten floors and the doors. Then stepping in, the doors, six floors and the doors again.
  expect trips.map(trip => (trip.wait(), trip.ride())) == [(20 + 3, 1 + 4 + 12 + 3)]
}

test "a parked car is there when it's needed" {
  passenger = Passenger { person: 0, arrives: 9 * clock.hour, from: 10, to: 4 }
  parked = all_day([Rule { pick: :nearest }], [Posting { parking: 10 }; 4])
  expect play(parked, Workday { passengers: [passenger], repair: no_repair }).trips[0].wait() == 3
}

test "the house rules deliver everyone" {
  today = workday.draw(each(1, 2, 3))
  trips = play(rulebook.house, today).trips
  expect trips.size == today.passengers.size and trips.all(trip => trip.fate is :delivered(_, _))
}

test "with no rules, everyone is still waiting at closing" {
  today = workday.draw(1)
  trips = play(all_day([]), today).trips
  expect trips.size == today.passengers.size and trips.all(trip => trip.fate is :waiting)
}

test "an ignored floor's passengers wait until closing" {
  calls = CallFilter { floors: Floors { low: 0, high: 14 } }
  passenger = Passenger { person: 0, arrives: 9 * clock.hour, from: 15, to: 0 }
  trips = play(all_day([Rule { calls, pick: :nearest }]), Workday {
    passengers: [passenger],
    repair: no_repair,
  }).trips

  expect trips.map(trip => trip.wait()) == [11 * clock.hour]
}

test "a car that's taken out delivers its riders, and its zone waits for it to come back" {
  rider = Passenger { person: 0, arrives: 9 * clock.hour, from: 0, to: 15 }
  late = Passenger { person: 1, arrives: 9 * clock.hour + 60, from: 15, to: 0 }
  repair = Repair { car: 0, from: 9 * clock.hour + 10, until: 10 * clock.hour }
  var cars = [Posting { zone: Floors { low: 1, high: 1 } }; 4]
  cars[0] = Posting {}
  trips = play(all_day([Rule { pick: :nearest }], cars), Workday {
    passengers: [rider, late],
    repair,
  }).trips

  expect trips.map(trip => trip.fate) == [
    :delivered(9 * clock.hour + 3, 9 * clock.hour + 41),
    :delivered(10 * clock.hour + 3, 10 * clock.hour + 41),
  ]
}

// This watches from outside, as an inspector would, and uses none of the building's bookkeeping.
fn inspect(before: Building, after: Building) {
  for index, now in after.cars {
    was = before.cars[index]
    expect now.riders.size <= 12
    if now.height != was.height { expect was.doors is :closed and now.doors is :closed }
    if now.riders != was.riders { expect now.doors is :open }
    for rider in now.riders {
      goal = rider.passenger.to * car.seconds_per_floor
      expect (goal - now.height).abs() <= (goal - was.height).abs()
    }
  }
}

test "any rules that end with a catch-all deliver everyone, safely and with no detours" (
  groups: List<Group>,
  rules: List<Rule>,
  cars: [Posting; 4],
  last: Pick,
) {
  catch_all = Rule { cars: rulebook.CarFilter { in_zone: false }, pick: last }
  book = all_day(rules.first_items(15) + [catch_all], cars)
  today = rush(groups)
  var day = Day(today)
  while day.building.now < clock.opening + 300
      or not day.building.calls.is_empty()
      or day.building.cars.any(one => one.doors is not :closed or not one.riders.is_empty()) {
    expect day.building.now < clock.opening + 400 + 100 * today.passengers.size
    before = copy day.building
    day.step(book)
    inspect(before, day.building)
  }
}
