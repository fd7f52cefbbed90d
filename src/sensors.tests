import ./clock
import ./passenger { Passenger }
import ./workday { Repair, Workday }

const repair = Repair { car: 1, from: clock.opening + 100, until: clock.opening + 200 }

fn lobby_queue(destinations: [Floor]) -> List<Passenger> {
  destinations.map(to => Passenger { person: 0, arrives: clock.opening, from: 0, to })
}

fn panel_after(seconds: Int, workday: Workday, command: car.Command = :stay) -> Panel {
  var building = Building(workday)
  for _ in 0..seconds { building.tick([command, :stay, :stay, :stay]) }
  read(building)
}

test "one person looks like a crowd, and the future doesn't show" {
  alone = Workday { passengers: lobby_queue([3]), repair }
  later = Passenger { person: 9, arrives: clock.opening + 61, from: 5, to: 0 }
  crowd = Workday {
    passengers: lobby_queue([9, 15, 2]) + [later],
    repair: Repair { ..repair, car: 2 },
  }

  expect panel_after(60, alone) == panel_after(60, crowd)
  expect panel_after(61, alone) != panel_after(61, crowd)
}

test "a car shows its load and its buttons" {
  workday = Workday { passengers: lobby_queue([3, 3, 9]), repair }
  reading = panel_after(10, workday, :open(:up)).cars[0]
  expect reading.load == 3 and reading.heading == :up
  expect reading.buttons[3] and reading.buttons[9] and reading.buttons.count(lit => lit) == 2
}

test "a repair shows while it lasts" {
  seconds = each(99, 100, 199, 200)
  cars = panel_after(seconds, Workday { passengers: [], repair }).cars
  expect cars.map(car => car.is_in_service) == [true, seconds is 99 | 200, true, true]
}
