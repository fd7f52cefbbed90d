// All that a dispatcher gets to see: the clock, the buttons and each car's sensors.
import ./car { Height }
import ./clock { Second }
import ./tower { Direction, Landing, Load }

// The oldest call comes first.
pub data Panel { now: Second, calls: List<Call>, cars: List<CarReading> }

// A lit hall button. It doesn't say how many are waiting, or where they're going.
pub data Call { landing: Landing, lit_since: Second }

pub data CarReading {
  height: Height,
  heading: Direction?,
  load: Load,
  buttons: [Bool; tower.floor_count],  // Which floors are lit inside the car.
  is_in_service: Bool,
}

pub fn CarReading.can_take_calls(self) -> Bool { @is_in_service and @load < tower.capacity }
