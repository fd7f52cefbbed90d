// The invented building that everyone runs.

pub const floor_count = 16
pub const lobby = 0
pub const cafeteria = 8
pub const top_floor = floor_count - 1
pub const landing_count = 2 * floor_count
pub const car_count = 4

// The most people that a car holds.
pub const capacity = 12

pub type Floor = Int where 0 <= it <= top_floor
pub type CarIndex = Int where 0 <= it < car_count
pub type Load = Int where 0 <= it <= capacity
pub type Direction = up | down

pub fn Direction.opposite(self) -> Direction {
  if self is :up { :down } else { :up }
}

pub fn way(from: Floor, to: Floor) -> Direction {
  require from != to

  if to > from { :up } else { :down }
}

// One side of a floor's hall, with its button and its queue.
pub data Landing { floor: Floor, direction: Direction }

pub const landings: List<Landing> = List.filled_by(landing_count, index => {
  Landing { floor: index / 2, direction: if index % 2 == 0 { :up } else { :down } }
})

// Returns its place in `landings`.
pub fn Landing.index(self) -> Size { 2 * @floor + Int(@direction is :down) }

expect landings.map(landing => landing.index()) == List.filled_by(32, index => index)
