// Applies a player's rules. It's given only the rulebook and the panel.
import ./car { Command }
import ./clock { Second }
import ./panel { Call, CarReading, Panel }
import ./rulebook { CallFilter, Period, Rule, Rulebook, Status }
import ./steering
import ./tower { CarIndex, Landing }

// `rule` is the index, in its period, of the rule that sent the car.
pub data Assignment { car: CarIndex, rule: Size }

// Where a rule is in its rulebook.
pub data RuleIndex { period: Size, rule: Size }

pub type Dispatcher {
  pub readonly period: Size = 0,
  pub readonly senders: List<RuleIndex> = [],  // A rule is added each time it gives a call a car.
  assignments: [Assignment?; tower.landing_count] = [none; tower.landing_count],
}

pub fn Dispatcher.new() -> Dispatcher { Dispatcher {} }

pub fn Dispatcher.assignment(self, landing: Landing) -> Assignment? {
  @assignments[landing.index()]
}

// Returns each car's command for the next second. A call keeps its car until it's answered, a
// higher rule takes it over, the car fills up or is taken out, or a new period begins.
pub fn Dispatcher.decide(edit self, rulebook: Rulebook, panel: Panel) -> [Command; tower.car_count]
    uses nothing {
  proved require panel.cars.size == tower.car_count

  claim never panics
  claim every index: CarIndex { car.stays_in_shaft(panel.cars[index].height, result[index]) }

  @forget_stale(rulebook.period_at(panel.now), panel)
  period = rulebook.periods[@period]
  if not panel.calls.is_empty() { @apply_rules(period, panel) }

  var commands = [Command.stay; tower.car_count]
  for car, reading in panel.cars {
    given = panel.calls.filter_map(call => {
      if @assignment(call.landing)?.car == car { call.landing } else { none }
    })

    commands[car] = steering.steer(reading, given, panel.calls, period.cars[car].parking)
  }

  commands
}

fn Dispatcher.forget_stale(edit self, period: Size, panel: Panel) {
  var kept: [Assignment?; tower.landing_count] = [none; tower.landing_count]
  for call in panel.calls {
    assignment = @assignment(call.landing) else continue
    if period == @period and panel.cars[assignment.car].can_take_calls() {
      kept[call.landing.index()] = assignment
    }
  }

  @assignments = kept
  @period = period
}

// Offers each rule in turn the calls that neither it nor a higher rule has, oldest first.
fn Dispatcher.apply_rules(edit self, period: Period, panel: Panel) {
  is_repairing = panel.cars.any(reading => not reading.is_in_service)
  var stops = @count_stops(panel)
  spec most_at_first = tower.floor_count + panel.calls.size
  for rank, rule in period.rules {
    // These bounds are only to show that no count overflows, since a day mustn't panic. Each offer
    // of a call changes a count by one at most.
    invariant every count in stops { count.abs() <= most_at_first + rank * panel.calls.size }

    for done, call in panel.calls {
      invariant every count in stops {
        count.abs() <= most_at_first + rank * panel.calls.size + done
      }

      current = @assignment(call.landing)
      if current is some(held) and held.rule <= rank { continue }
      if not fits(call, rule.calls, panel.now, is_repairing) { continue }

      var other_stops = stops
      if current is some(held) { other_stops[held.car] -= 1 }
      car = choose_car(rule, call.landing, period, panel, other_stops) else continue

      @assignments[call.landing.index()] = Assignment { car, rule: rank }
      @senders.push(RuleIndex { period: @period, rule: rank })
      stops = other_stops
      stops[car] += 1
    }
  }
}

// For each car, its lit buttons and the calls that it's been given.
type Stops = [Int; tower.car_count]

fn Dispatcher.count_stops(self, panel: Panel) -> Stops {
  claim every count in result { 0 <= count <= tower.floor_count + panel.calls.size }

  var stops = [0; tower.car_count]
  for car, reading in panel.cars { stops[car] = reading.buttons.count(is_lit => is_lit) }
  for call in panel.calls {
    if @assignment(call.landing) is some(held) { stops[held.car] += 1 }
  }

  stops
}

fn fits(call: Call, filter: CallFilter, now: Second, is_repairing: Bool) -> Bool {
  filter.floors.has(call.landing.floor)
    and (filter.direction is none or filter.direction == call.landing.direction)
    and now - call.lit_since >= filter.lit_for_at_least
    and (filter.during_repair is none or filter.during_repair == is_repairing)
}

// `stops` leaves out this call. A tie goes to the nearer car, and then to the first.
fn choose_car(
  rule: Rule,
  landing: Landing,
  period: Period,
  panel: Panel,
  stops: Stops,
) -> CarIndex? {
  var best: (Int, Int, CarIndex)? = none
  for car, reading in panel.cars {
    if not reading.can_take_calls() or reading.load > rule.cars.load_at_most { continue }
    if rule.cars.in_zone and not period.cars[car].zone.has(landing.floor) { continue }
    if not rule.cars.status.has(status(reading, stops[car], landing)) { continue }

    distance = (reading.height - height_of(landing)).abs()
    measure = match rule.pick {
      :nearest => distance
      :emptiest => reading.load
      :fewest_stops => stops[car]
    }

    if best is some(leader) and leader < (measure, distance, car) { continue }
    best = (measure, distance, car)
  }

  best?.2
}

fn status(reading: CarReading, other_stops: Int, landing: Landing) -> Status {
  if other_stops == 0 { return :idle }
  heading = reading.heading else return :elsewhere
  is_ahead = match heading {
    :up => reading.height <= height_of(landing)
    :down => reading.height >= height_of(landing)
  }

  // At either end of the shaft, a car has to turn round, and so takes the call's direction.
  will_go_its_way = heading == landing.direction or landing.floor is tower.lobby | tower.top_floor
  if is_ahead and will_go_its_way { :approaching } else { :elsewhere }
}

fn height_of(landing: Landing) -> Int { landing.floor * car.seconds_per_floor }
