// The tower during one workday: who is where, and which buttons are lit. It decides nothing about
// where the cars go.
import ./buttons
import ./car { Car, Command }
import ./clock { Second }
import ./panel { Call }
import ./passenger { Passenger, Rider }
import ./tower { CarIndex, Landing }
import ./trip { Place, Sighting, Trip }
import ./workday { Workday }

pub type Building {
  pub readonly workday: Workday,
  pub readonly now: Second,
  pub readonly cars: List<Car>,
  pub readonly calls: List<Call>,  // The oldest comes first.
  arrived: Size,                   // How many of the workday's passengers have turned up.
  queues: List<List<Passenger>>,   // One for each landing, in order of arrival.
  delivered: List<Trip>,
}
  claim @cars.size == tower.car_count and @queues.size == tower.landing_count
  claim @arrived <= @workday.passengers.size
  claim @now < clock.closing or @arrived == @workday.passengers.size
  // Everyone who has turned up is in exactly one place.
  claim every who: Passenger {
    queuing(@queues, who) + riding(@cars, who) + counted(@delivered, who)
      == @workday.passengers[..@arrived].count(passenger => passenger == who)
  }
  // People turn up when they're due, and queue at their own landing.
  claim @now == clock.opening
    or every i in @arrived..@workday.passengers.size { @workday.passengers[i].arrives > @now }
  claim every index, queue in @queues {
    every passenger in queue {
      passenger.landing().index() == index and passenger.arrives <= @now
    }
  }
  claim buttons.is_in_order(@calls) and every call in @calls { call.lit_since <= @now }
  // No time is noted before it comes, and the past is never rewritten.
  claim @has_no_time_after(@now)
  claim every method {
    every seen: Sighting {
      seen.second > old @now or @noted(seen) == (old self).noted(seen)
    }
  }
  // A car's own interlocks wouldn't stop it from being run twice in a second, or swapped.
  claim every method {
    every index: CarIndex { car.is_safe_change((old @cars)[index], @cars[index]) }
  }

spec fn queuing(queues: [List<Passenger>], who: Passenger) -> Int {
  queues.sum(queue => queue.count(passenger => passenger == who))
}

spec fn riding(cars: [Car], who: Passenger) -> Int { cars.sum(car => aboard(car, who)) }

spec fn aboard(car: Car, who: Passenger) -> Int {
  car.riders.count(rider => rider.passenger == who)
}

spec fn counted(trips: [Trip], who: Passenger) -> Int { trips.count(trip => trip.passenger == who) }

spec fn Building.has_no_time_after(self, second: Int) -> Bool {
  every car in @cars {
    every rider in car.riders { rider.boarded <= second }
  } and every trip in @delivered { trip.fate is :delivered(_, alighted) and alighted <= second }
}

// How many passengers fit a sighting, by the times that have been noted so far.
pub spec fn Building.noted(self, seen: Sighting) -> Int {
  yet_to_board = queuing(@queues, seen.who)
    + @workday.passengers[@arrived..].count(passenger => passenger == seen.who)

  trip.fitting(@delivered, seen)
    + @cars.sum(car => noted_aboard(car, seen))
    + if seen.fits(seen.who, :waiting) { yet_to_board } else { 0 }
}

spec fn noted_aboard(car: Car, seen: Sighting) -> Int {
  car.riders.count(rider => seen.fits(rider.passenger, :riding(rider.boarded)))
}

// How many of this passenger really are in that place now, whatever times have been noted.
pub spec fn Building.really(self, who: Passenger, place: Place) -> Int {
  match place {
    :not_here_yet => @workday.passengers[@arrived..].count(passenger => passenger == who)
    :hall => queuing(@queues, who)
    :car => riding(@cars, who)
    :destination => counted(@delivered, who)
  }
}

pub fn Building.new(take workday: Workday) -> Building {
  Building {
    workday,
    now: clock.opening,
    cars: List.filled(tower.car_count, Car()),
    calls: [],
    arrived: 0,
    queues: List.filled(tower.landing_count, []),
    delivered: [],
  }
}

pub fn Building.is_in_service(self, car: CarIndex) -> Bool {
  not @workday.repair.takes_out(car, @now)
}

// Returns how many are ahead of this passenger, or none if they aren't waiting.
pub fn Building.place_in_queue(self, passenger: Passenger) -> Size? {
  @queues[passenger.landing().index()].find(passenger)
}

// Lets one second pass, with a command for each car.
pub fn Building.tick(edit self, commands: [Command; tower.car_count]) {
  require @now < clock.closing
  proved require every index: CarIndex { car.stays_in_shaft(@cars[index].height, commands[index]) }

  claim never panics
  claim @workday == old @workday and @now == old @now + 1
  claim every index: CarIndex { car.obeys((old @cars)[index], commands[index], @cars[index]) }
  claim every landing: Landing { buttons.is_lit(@calls, landing) == @needs_a_car(landing) }
  claim buttons.has_true_times(old @calls, @calls, @now)
  claim every seen: Sighting {
    seen.second != @now or @noted(seen) == @really(seen.who, seen.place)
  }

  @run_cars(commands)
  @advance_clock()
  @update_calls()
  proof present_is_noted_truly(self)
}

proof fn present_is_noted_truly(building: Building) {
  require building.now > clock.opening and building.has_no_time_after(building.now - 1)

  claim every seen: Sighting {
    seen.second != building.now or building.noted(seen) == building.really(seen.who, seen.place)
  }
}

fn Building.run_cars(edit self, commands: [Command; tower.car_count]) {
  proved require every index: CarIndex { car.stays_in_shaft(@cars[index].height, commands[index]) }

  claim @workday == old @workday and @now == old @now and @calls == old @calls
  claim every index: CarIndex { car.obeys((old @cars)[index], commands[index], @cars[index]) }

  for index in 0..tower.car_count {
    invariant every later in index..tower.car_count { @cars[later] == (old @cars)[later] }

    @run_car(index, commands[index])
  }
}

// Open doors stay open for as long as someone goes through them each second.
fn Building.run_car(edit self, index: CarIndex, command: Command) {
  proved require car.stays_in_shaft(@cars[index].height, command)

  claim @workday == old @workday and @now == old @now and @calls == old @calls
  claim every other: CarIndex { other == index or @cars[other] == (old @cars)[other] }
  claim car.obeys((old @cars)[index], command, @cars[index])

  if not (@let_one_out(index) or @let_one_in(index)) { @cars[index].run(command) }
}

fn Building.let_one_out(edit self, car: CarIndex) -> Bool {
  rider = @cars[car].let_out() else return false
  @delivered.push(Trip { passenger: rider.passenger, fate: :delivered(rider.boarded, @now) })
  true
}

fn Building.let_one_in(edit self, car: CarIndex) -> Bool {
  landing = @landing_served_by(car) else return false
  passenger = @queues[landing.index()].first() else return false
  if not @cars[car].let_in(Rider { passenger, boarded: @now }) { return false }
  _ = @queues[landing.index()].remove(0)
  true
}

fn Building.landing_served_by(self, car: CarIndex) -> Landing? {
  if @is_in_service(car) { @cars[car].landing_served() } else { none }
}

fn Building.advance_clock(edit self) {
  require @now < clock.closing

  claim @now == old @now + 1

  while @workday.passengers.get(@arrived) is some(next) and next.arrives <= @now + 1 {
    @queues[next.landing().index()].push(next)
    @arrived += 1
  }

  @now += 1
}

fn Building.update_calls(edit self) {
  proved require every call in @calls { call.lit_since < @now }

  claim self == Building { ..old self, calls: @calls }
  claim every landing: Landing { buttons.is_lit(@calls, landing) == @needs_a_car(landing) }
  claim buttons.has_true_times(old @calls, @calls, @now)

  buttons.update(edit @calls, @pressed_buttons(), @now)
}

// A button goes dark when a car opens for it. Anyone who's left behind presses it again.
fn Building.pressed_buttons(self) -> [Bool; tower.landing_count] {
  claim every landing: Landing { result[landing.index()] == @needs_a_car(landing) }

  var pressed = [false; tower.landing_count]
  for index, queue in @queues { pressed[index] = not queue.is_empty() }
  for car in 0..tower.car_count {
    invariant every landing: Landing {
      pressed[landing.index()]
        == (not @queues[landing.index()].is_empty()
          and not any other in 0..car { @is_open_for(other, landing) })
    }

    if @landing_served_by(car) is some(landing) { pressed[landing.index()] = false }
  }

  pressed
}

// Someone is waiting there, and has no car to get into.
pub spec fn Building.needs_a_car(self, landing: Landing) -> Bool {
  not @queues[landing.index()].is_empty()
    and not any index in 0..tower.car_count { @is_open_for(index, landing) }
}

spec fn Building.is_open_for(self, index: CarIndex, landing: Landing) -> Bool {
  one = @cars[index]
  @is_in_service(index)
    and one.doors is :opening(_) | :open
    and one.height == landing.floor * car.seconds_per_floor
    and one.heading == landing.direction
    and one.riders.size < tower.capacity
}

// Returns what has become of each of the day's passengers, once the building has closed.
pub fn Building.trips(self) -> List<Trip> {
  require @now == clock.closing

  claim every who: Passenger {
    counted(result, who) == @workday.passengers.count(passenger => passenger == who)
  }

  claim every seen: Sighting { trip.fitting(result, seen) == @noted(seen) }

  // Nobody who's still in a hall is passed off as served.
  claim every queue in @queues {
    every passenger in queue { result.has(Trip { passenger, fate: :waiting }) }
  }

  var trips = copy @delivered
  for done, car in @cars {
    invariant every who: Passenger {
      counted(trips, who) == counted(@delivered, who) + riding(@cars[..done], who)
    }

    invariant every seen: Sighting {
      trip.fitting(trips, seen)
        == trip.fitting(@delivered, seen) + @cars[..done].sum(one => noted_aboard(one, seen))
    }

    trips += still_riding(car)
  }

  for done, queue in @queues {
    invariant every who: Passenger {
      counted(trips, who)
        == counted(@delivered, who) + riding(@cars, who) + queuing(@queues[..done], who)
    }

    invariant every seen: Sighting {
      trip.fitting(trips, seen)
        == trip.fitting(@delivered, seen)
          + @cars.sum(one => noted_aboard(one, seen))
          + if seen.fits(seen.who, :waiting) { queuing(@queues[..done], seen.who) } else { 0 }
    }

    trips += still_waiting(queue)
  }

  trips
}

fn still_riding(car: Car) -> List<Trip> {
  claim every who: Passenger { counted(result, who) == aboard(car, who) }
  claim every seen: Sighting { trip.fitting(result, seen) == noted_aboard(car, seen) }

  car.riders.map(rider => Trip { passenger: rider.passenger, fate: :riding(rider.boarded) })
}

fn still_waiting(queue: [Passenger]) -> List<Trip> {
  claim every who: Passenger {
    counted(result, who) == queue.count(passenger => passenger == who)
  }

  claim every passenger in queue { result.has(Trip { passenger, fate: :waiting }) }
  claim every seen: Sighting {
    trip.fitting(result, seen)
      == if seen.fits(seen.who, :waiting) {
        queue.count(passenger => passenger == seen.who)
      } else {
        0
      }
  }

  queue.map(passenger => Trip { passenger, fate: :waiting })
}
