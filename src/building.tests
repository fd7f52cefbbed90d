import ./samples { no_repair }
import ./tower { Floor }
import ./workday { Repair }

fn with_queue(people: Size, from: Floor, to: Floor, repair: Repair = no_repair) -> Building {
  passengers =
    List.filled_by(people, person => { Passenger { person, arrives: clock.opening, from, to } })
  Building(Workday { passengers, repair })
}

// Gives the first car a command for that many seconds, while the others stand still.
fn Building.drive(edit self, command: Command, seconds: Int) {
  for _ in 0..seconds { @tick([command, :stay, :stay, :stay]) }
}

fn Building.stand_until_closing(edit self) { @drive(:stay, clock.closing - @now) }

test "one button is lit for a whole queue, and stays lit until a car opens" {
  var building = with_queue(5, 0, 3)
  building.drive(:stay, 60)
  expect building.calls
    == [Call { landing: Landing { floor: 0, direction: :up }, lit_since: clock.opening + 1 }]
  building.drive(:open(:up), 1)
  expect building.calls.is_empty()
}

test "calls are listed oldest first, and then by floor, whoever is behind them" {
  early = Passenger { person: 0, arrives: clock.opening + 5, from: 9, to: 0 }
  late = Passenger { ..early, arrives: clock.opening + 6 }
  passengers: List<Passenger> = [
    early,
    late,
    Passenger { ..late, from: 7 },
    Passenger { ..late, from: 2 },
  ]
  var building = Building(Workday { passengers, repair: no_repair })
  building.drive(:stay, 10)
  expect building.calls.map(call => (call.landing.floor, call.lit_since - clock.opening))
    == [(9, 5), (2, 6), (7, 6)]
}

test "those who don't fit press the button again" {
  var building = with_queue(13, 0, 3)
  building.drive(:open(:up), car.seconds_to_open + 12)
  expect building.cars[0].is_full()
  expect building.calls.map(call => call.lit_since) == [building.now]
}

test "nobody gets into a car that's going the other way" {
  var building = with_queue(1, 1, 0)
  building.drive(:go(:up), car.seconds_per_floor)
  building.drive(:open(:up), 20)
  expect building.cars[0].riders.is_empty() and building.calls.size == 1
}

test "nobody gets into a car that's out for repairs" {
  var building = with_queue(1, 0, 3, Repair { car: 0, from: clock.opening, until: clock.closing })
  building.drive(:open(:up), 20)
  expect building.cars[0].riders.is_empty() and building.calls.size == 1
}

test "at closing, each passenger is delivered, riding or waiting" {
  first = Passenger { person: 0, arrives: clock.opening, from: 0, to: 1 }
  second = Passenger { ..first, person: 1, to: 9 }
  third = Passenger { ..first, person: 2, from: 4 }
  var building = Building(Workday { passengers: [first, second, third], repair: no_repair })
  building.drive(:open(:up), car.seconds_to_open + 2)
  building.drive(:go(:up), car.seconds_to_close + car.seconds_per_floor)
  building.drive(:open(none), car.seconds_to_open + 1)
  building.stand_until_closing()

  expect building.trips() == [
    Trip { passenger: first, fate: :delivered(clock.opening + 3, clock.opening + 14) },
    Trip { passenger: second, fate: :riding(clock.opening + 4) },
    Trip { passenger: third, fate: :waiting },
  ]
  expect building.trips().map(trip => trip.wait()) == [3, 4, 13 * clock.hour]
  expect building.trips().map(trip => trip.ride()) == [11, 13 * clock.hour - 4, 0]
}
