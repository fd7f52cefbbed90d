// The invented building that everyone runs.

pub const floor_count = 16
pub const lobby = 0
pub const cafeteria = 8
pub const top_floor = floor_count - 1
pub const car_count = 4

// The most people that a car holds.
pub const capacity = 12

pub type Floor = Int where 0 <= it <= top_floor
pub type CarIndex = Int where 0 <= it < car_count
pub type Load = Int where 0 <= it <= capacity
pub type Direction = up | down

pub fn Direction.opposite(self) -> Direction { if self is :up { :down } else { :up } }

// One side of a floor's hall, with its button and its queue.
pub data Landing { floor: Floor, direction: Direction }
