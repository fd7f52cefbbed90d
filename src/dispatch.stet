// Applies a player's rules. It's given only the rulebook and the panel.
import ./car { Command }
import ./panel { Call, CarReading, Panel }
import ./rulebook { CallFilter, Period, Rule, Rulebook, Status }
import ./steering
import ./tower { CarIndex, Landing }

// `rule` is the index, in its period, of the rule that sent the car.
pub data Assignment { car: CarIndex, rule: Size }

pub type Dispatcher {
  pub readonly period: Size = 0,
  assignments: [Assignment?; tower.landing_count] = [none; tower.landing_count],
}

pub fn Dispatcher.new() -> Dispatcher { Dispatcher {} }

pub fn Dispatcher.assignment(self, landing: Landing) -> Assignment? {
  @assignments[landing.index()]
}

// Returns each car's command for the next second. A call keeps its car until it's answered, a
// higher rule takes it over, the car fills up or is taken out, or a new period begins.
pub fn Dispatcher.decide(edit self, rulebook: Rulebook, panel: Panel) -> [Command; tower.car_count]
    uses nothing {
  @forget_stale(rulebook.period_at(panel.now), panel)
  period = rulebook.periods[@period]
  for rank in 0..period.rules.size { @apply_rule(period, rank, panel) }

  var commands = [Command.stay; tower.car_count]
  for car, reading in panel.cars {
    given = panel.calls.filter_map(call => {
      if @assignment(call.landing)?.car == car { call.landing } else { none }
    })

    commands[car] = steering.steer(reading, given, panel.calls, period.cars[car].parking)
  }

  commands
}

fn Dispatcher.forget_stale(edit self, period: Size, panel: Panel) {
  var kept: [Assignment?; tower.landing_count] = [none; tower.landing_count]
  for call in panel.calls {
    assignment = @assignment(call.landing) else continue
    if period == @period and panel.cars[assignment.car].can_take_calls() {
      kept[call.landing.index()] = assignment
    }
  }

  @assignments = kept
  @period = period
}

// Offers one rule each call that neither it nor a higher rule has, oldest first.
fn Dispatcher.apply_rule(edit self, period: Period, rank: Size, panel: Panel) {
  for call in panel.calls {
    if @assignment(call.landing) is some(current) and current.rule <= rank { continue }
    if not fits(call, period.rules[rank].calls, panel) { continue }
    car = @choose_car(period, period.rules[rank], call.landing, panel) else continue
    @assignments[call.landing.index()] = Assignment { car, rule: rank }
  }
}

fn fits(call: Call, filter: CallFilter, panel: Panel) -> Bool {
  is_repairing = panel.cars.any(reading => not reading.is_in_service)
  filter.floors.has(call.landing.floor)
    and (filter.direction is none or filter.direction == call.landing.direction)
    and panel.now - call.lit_since >= filter.lit_for_at_least
    and (filter.during_repair is none or filter.during_repair == is_repairing)
}

// A tie goes to the nearer car, and then to the first.
fn Dispatcher.choose_car(
  self,
  period: Period,
  rule: Rule,
  landing: Landing,
  panel: Panel,
) -> CarIndex? {
  var best: (Int, Int, CarIndex)? = none
  for car in 0..tower.car_count {
    reading = panel.cars[car]
    if not reading.can_take_calls() or reading.load > rule.cars.load_at_most { continue }
    if rule.cars.in_zone and not period.cars[car].zone.has(landing.floor) { continue }

    stops = @other_stops(car, landing, panel)
    if not rule.cars.status.has(status(reading, stops, landing)) { continue }

    distance = (reading.height - height_of(landing)).abs()
    measure = match rule.pick {
      :nearest => distance
      :emptiest => reading.load
      :fewest_stops => stops
    }

    if best is none or (best is some(leader) and (measure, distance, car) < leader) {
      best = (measure, distance, car)
    }
  }

  best?.2
}

// Counts a car's lit buttons, and the calls that it's been given apart from this one.
fn Dispatcher.other_stops(self, car: CarIndex, landing: Landing, panel: Panel) -> Int {
  panel.cars[car].buttons.count(is_lit => is_lit)
    + panel.calls.count(call => call.landing != landing and @assignment(call.landing)?.car == car)
}

fn status(reading: CarReading, other_stops: Int, landing: Landing) -> Status {
  if other_stops == 0 { return :idle }
  heading = reading.heading else return :elsewhere
  is_ahead = match heading {
    :up => reading.height <= height_of(landing)
    :down => reading.height >= height_of(landing)
  }

  // At either end of the shaft, a car has to turn round, and so takes the call's direction.
  will_go_its_way = heading == landing.direction or landing.floor is tower.lobby | tower.top_floor
  if is_ahead and will_go_its_way { :approaching } else { :elsewhere }
}

fn height_of(landing: Landing) -> Int { landing.floor * car.seconds_per_floor }
