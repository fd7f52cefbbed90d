// One car's machinery. Its interlocks hold whatever it's told to do.
import ./passenger { Rider }
import ./tower { Direction, Floor, Landing }

pub const seconds_per_floor = 2

// These include slowing down, and getting back up to speed.
pub const seconds_to_open = 3
pub const seconds_to_close = 4

// How far up its shaft a car is, in seconds of travel.
pub type Height = Int where 0 <= it <= tower.top_floor * seconds_per_floor

// Doors that are moving have the number of seconds that they still need.
pub type Doors = closed | opening(Size) | open | closing(Size)

// `open` says which way the car's lantern points, and so who will get in.
pub type Command = stay | go(Direction) | open(lantern: Direction?)

pub type Car {
  pub readonly height: Height = 0,
  pub readonly heading: Direction? = none,
  pub readonly doors: Doors = :closed,
  pub readonly riders: List<Rider> = [],
}
  claim @riders.size <= tower.capacity
  claim @doors is :closed or @height % seconds_per_floor == 0
  claim @heading is not none or @height % seconds_per_floor == 0
  claim every method { is_safe_change(old self, self) }

// A car moves only with its doors closed, and one second's travel at a time. People get in and out
// only through open doors, at their own floors.
pub spec fn is_safe_change(before: Car, after: Car) -> Bool {
  (after.height == before.height or (before.doors is :closed and after.doors is :closed))
    and -1 <= after.height - before.height <= 1
    and (after.riders == before.riders or (before.doors is :open and after.doors is :open))
    and every rider in after.riders {
      before.riders.has(rider) or is_at(after, rider.passenger.from)
    }
    and every rider in before.riders { after.riders.has(rider) or is_at(after, rider.passenger.to) }
}

spec fn is_at(car: Car, floor: Floor) -> Bool { car.height == floor * seconds_per_floor }

// Returns an empty car in the lobby.
pub fn Car.new() -> Car { Car {} }

// Returns none between floors.
pub fn floor_at(height: Height) -> Floor? {
  if height % seconds_per_floor == 0 { height / seconds_per_floor } else { none }
}

pub fn Car.floor(self) -> Floor? { floor_at(@height) }

pub fn Car.is_full(self) -> Bool { @riders.size == tower.capacity }

// Returns the landing whose queue can get in, or will be able to once the doors are open.
pub fn Car.landing_served(self) -> Landing? {
  if @is_full() or @doors is :closed | :closing(_) { return none }
  Landing { floor: try @floor(), direction: try @heading }
}

// Runs the motor or the doors for one second. The command is only heeded at a floor, with the doors
// closed, and open doors start to close.
pub fn Car.run(edit self, command: Command) {
  proved require stays_in_shaft(@height, command)

  claim never panics
  claim @riders == old @riders
  claim obeys(old self, command, self)

  match @doors {
    :opening(left) => @doors = if left > 1 { :opening(left - 1) } else { :open }
    :open => @doors = :closing(seconds_to_close - 1)
    :closing(left) => @doors = if left > 1 { :closing(left - 1) } else { :closed }
    :closed if @floor() is none => {
      @height = one_step(@height, @heading else panic("a car between floors is going somewhere"))
    }
    :closed => match command {
      :stay => @heading = none
      :go(direction) => {
        @heading = direction
        @height = one_step(@height, direction)
      }
      :open(lantern) => {
        @heading = lantern
        @doors = :opening(seconds_to_open - 1)
      }
    }
  }
}

pub spec fn stays_in_shaft(height: Height, command: Command) -> Bool {
  match command {
    :go(:up) => height < tower.top_floor * seconds_per_floor
    :go(:down) => height > 0
    :stay | :open(_) => true
  }
}

// A car that's at a floor, with its doors closed, does as it's told.
pub spec fn obeys(before: Car, command: Command, after: Car) -> Bool {
  if before.doors is :closed and before.height % seconds_per_floor == 0 {
    match command {
      :stay => after.height == before.height and after.doors is :closed
      :go(:up) => after.height == before.height + 1 and after.heading == :up
      :go(:down) => after.height == before.height - 1 and after.heading == :down
      :open(lantern) => after.doors is :opening(_) and after.heading == lantern
    }
  } else {
    true
  }
}

fn one_step(height: Height, direction: Direction) -> Height {
  Height.of(if direction is :up { height + 1 } else { height - 1 })
    else panic("no car is sent past the end of its shaft")
}

// Lets out one rider whose floor this is, if the doors are open.
pub fn Car.let_out(edit self) -> Rider? {
  claim if result is some(rider) {
    @doors is :open and @height == rider.passenger.to * seconds_per_floor
  }

  if @doors is not :open { return none }
  floor = try @floor()
  @riders.remove(try @riders.find_where(rider => rider.passenger.to == floor))
}

// Returns false unless the doors are open at the rider's landing, and there's room.
pub fn Car.let_in(edit self, rider: Rider) -> Bool {
  claim @riders == if result { old @riders + [rider] } else { old @riders }
  claim if result {
    @doors is :open and @height == rider.passenger.from * seconds_per_floor
  }

  if @doors is not :open or @landing_served() != rider.passenger.landing() { return false }
  @riders.push(rider)
  true
}
