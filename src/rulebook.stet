// What a player submits. A rulebook is only data, so it can ask about nothing but what's here.
import json { Json }
import ./clock { Second, Span, WallTime }
import ./tower { Direction, Floor, Load }

const max_periods = 24
const max_rules = 16

pub data Rulebook { title: Title = "", periods: Periods }
pub Rulebook is Json

pub type Title = Text where it.size <= 200

pub type Periods = List<Period>
  where 1 <= it.size <= max_periods, "must have 1 to 24 periods",
    starts_at_opening(it), "must begin with a period from 07:00",
    is_in_order(it), "must each start later than the one before"

fn starts_at_opening(periods: [Period]) -> Bool {
  periods.first() is some(first) and first.from.second == clock.opening
}

fn is_in_order(periods: [Period]) -> Bool {
  every i in 1..periods.size { periods[i - 1].from.second < periods[i].from.second }
}

// How the cars are run from one time of day until the next period starts.
pub data Period {
  from: WallTime,
  cars: [Posting; tower.car_count] = [Posting {}; tower.car_count],
  rules: Rules,
}

// A car's zone, and where it goes when it's idle. With no parking place, it stays where it is.
pub data Posting { zone: Floors = every_floor, parking: Floor? = none }

pub data Floors { low: Floor, high: Floor } where low <= high, "low can't be above high"

pub fn Floors.has(self, floor: Floor) -> Bool { @low <= floor <= @high }

pub const every_floor = Floors { low: tower.lobby, high: tower.top_floor }

// The highest ranked rule comes first.
pub type Rules = List<Rule> where it.size <= max_rules, "must have at most 16 rules"

// For a call that fits `calls`, sends the best by `pick` of the cars that fit `cars`.
pub data Rule { calls: CallFilter = CallFilter {}, cars: CarFilter = CarFilter {}, pick: Pick }

pub data CallFilter {
  floors: Floors = every_floor,
  direction: Direction? = none,
  lit_for_at_least: Span = 0,
  during_repair: Bool? = none,
}

pub data CarFilter {
  in_zone: Bool = true,
  status: Statuses = [:idle, :approaching, :elsewhere],
  load_at_most: Load = tower.capacity,
}

// What a car is doing, as seen from one call.
pub type Status = idle | approaching | elsewhere
pub type Statuses = List<Status> where 1 <= it.size <= 3, "must have 1 to 3 statuses"

pub type Pick = nearest | emptiest | fewest_stops

// Returns the index of the period that's in force.
pub fn Rulebook.period_at(self, now: Second) -> Size {
  claim result < @periods.size and @periods[result].from.second <= now
  claim every later in result + 1..@periods.size { @periods[later].from.second > now }

  @periods.find_last_where(period => period.from.second <= now)
    else panic("the first period starts at opening")
}

// The rules that the tower came with, which set the score to beat.
pub const house = Rulebook {
  title: "House rules",
  periods: [
    Period {
      from: WallTime { second: clock.opening },
      rules: [
        Rule { cars: CarFilter { status: [:idle, :approaching] }, pick: :nearest },
        Rule { pick: :fewest_stops },
      ],
    },
  ],
}
