// Reads the panel from the building. This is the only way that anything about the building reaches
// a dispatcher.
import ./building { Building }
import ./car { Car }
import ./panel { CarReading, Panel }
import ./tower { CarIndex, Floor }

pub fn read(building: Building) -> Panel {
  claim result.now == building.now and result.calls == building.calls
  claim result.cars.size == tower.car_count
  claim every index: CarIndex {
    result.cars[index] == read_car(building.cars[index], building.is_in_service(index))
  }

  cars = List.filled_by(tower.car_count, index => {
    read_car(building.cars[index], building.is_in_service(index))
  })

  Panel { now: building.now, calls: building.calls, cars }
}

fn read_car(car: Car, is_in_service: Bool) -> CarReading {
  claim every floor: Floor { result.buttons[floor] == is_pressed(car, floor) }
  claim result.height == car.height and result.heading == car.heading
  claim result.load == car.riders.size and result.is_in_service == is_in_service

  var buttons = [false; tower.floor_count]
  for rider in car.riders { buttons[rider.passenger.to] = true }

  CarReading {
    height: car.height,
    heading: car.heading,
    load: car.riders.size,
    buttons,
    is_in_service,
  }
}

spec fn is_pressed(car: Car, floor: Floor) -> Bool {
  car.riders.any(rider => rider.passenger.to == floor)
}

// Two buildings give the same panel if their buttons and sensors agree. So it can't depend on how
// long a queue is, where those in it are going, who is yet to come or when a repair is due.
// `Building.tick` claims what the calls themselves depend on.
pub proof fn nothing_else_shows(a: Building, b: Building) {
  require a.now == b.now and a.calls == b.calls
  require every index: CarIndex {
    a.is_in_service(index) == b.is_in_service(index) and look_alike(a.cars[index], b.cars[index])
  }

  claim read(a) == read(b)
}

spec fn look_alike(a: Car, b: Car) -> Bool {
  a.height == b.height
    and a.heading == b.heading
    and a.riders.size == b.riders.size
    and every floor: Floor { is_pressed(a, floor) == is_pressed(b, floor) }
}
