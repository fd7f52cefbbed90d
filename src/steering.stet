// How a car works through its stops, which is the same for every player. It keeps going one way
// while it has anything to do that way, so a rider is never carried away from their floor.
import ./car { Command }
import ./panel { Call, CarReading }
import ./tower { Direction, Floor, Landing }

// `given` is the calls that this car has been sent to, oldest first, and `lit` is every call.
pub fn steer(reading: CarReading, given: [Landing], lit: [Call], parking: Floor?) -> Command {
  claim car.stays_in_shaft(reading.height, result)

  floor = car.floor_at(reading.height) else return :stay  // It ignores commands between floors.
  onward = way_onward(reading, floor, given)

  if reading.buttons[floor] {
    // A car with nowhere else to go takes whoever has been calling from this floor.
    return :open(
      onward else lit.first_where(call => call.landing.floor == floor)?.landing.direction
    )
  }

  if onward is some(direction) {
    return if given.has(Landing { floor, direction }) { :open(direction) } else { :go(direction) }
  }

  if reading.is_in_service and parking is some(place) and place != floor {
    return :go(tower.way(floor, place))
  }

  :stay
}

// Returns none if the car has nothing to do after this floor.
fn way_onward(reading: CarReading, floor: Floor, given: [Landing]) -> Direction? {
  if given.is_empty() and reading.load == 0 { return none }

  first_choice = reading.heading else match given.first() {
    some(oldest) if oldest.floor == floor => oldest.direction
    some(oldest) => tower.way(floor, oldest.floor)
    none => Direction.up
  }

  for direction in [first_choice, first_choice.opposite()] {
    if given.has(Landing { floor, direction }) { return direction }
    if given.any(landing => is_beyond(landing.floor, floor, direction)) { return direction }
    for stop, is_lit in reading.buttons {
      if is_lit and is_beyond(stop, floor, direction) { return direction }
    }
  }

  none
}

fn is_beyond(other: Floor, floor: Floor, direction: Direction) -> Bool {
  other != floor and tower.way(floor, other) == direction
}
