// What a player is told about two rulebooks that have played the same workdays.
import json { Json }
import time { Date }
import ./clock { WallTime }
import ./day { Played }
import ./dispatch { RuleIndex }
import ./report
import ./rulebook { Rulebook }
import ./score
import ./story { Story }
import ./tower { Floor }
import ./trip { Trip }
import ./waits { Waits }
import ./workday { RepairRecord, Workday }

// A workday to try a rulebook on, and the rules that it's up against there.
pub data Trial { occasion: Occasion, workday: Workday, against: Rulebook, against_rules: Origin }

// `rivals` has the other players' penalties on that night.
pub type Occasion = practice(day: u32) | night(date: Date, rivals: List<Int>)

fn Occasion.day(self) -> u32? {
  if self is :practice(number) { number } else { none }
}

fn Occasion.date(self) -> Date? {
  if self is :night(date, _) { date } else { none }
}

fn Occasion.rank(self, penalty: Int) -> Int? {
  if self is :night(_, rivals) { score.rank(penalty, rivals) } else { none }
}

pub type Origin = given | own | house

// How each side's day went.
pub type Outcome { trial: Trial, rulebook: Played, against: Played }

pub fn play(rulebook: Rulebook, trial: Trial) -> Outcome {
  claim result.trial == trial and result.rulebook == day.play(rulebook, trial.workday)
  claim result.against == day.play(trial.against, trial.workday)

  Outcome {
    trial,
    rulebook: day.play(rulebook, trial.workday),
    against: day.play(trial.against, trial.workday),
  }
}

pub data Comparison is Json {
  workdays: List<Row>,
  won: Int,
  lost: Int,
  tied: Int,
  total: Total,
  by_hour: List<HourTotal>,
  by_floor: List<FloorTotal>,
  unluckiest: Unluckiest,
  cars_sent: List<List<Int>>,
}

// A practice day has a `day`, and a night has a `date` and a `rank`.
pub data Row {
  day: u32?,
  date: Date?,
  repair: RepairRecord,
  rulebook: Waits,
  against: Waits,
  against_rules: Origin,
  rank: Int?,
}

pub data Total { rulebook: Waits, against: Waits }
pub data HourTotal { from: WallTime, rulebook: Waits, against: Waits }
pub data FloorTotal { floor: Floor, rulebook: Waits, against: Waits }
pub data Unluckiest { day: u32?, date: Date?, story: Story }

// The outcomes have to come from playing this rulebook.
pub fn of(rulebook: Rulebook, outcomes: [Outcome]) -> Comparison {
  require not outcomes.is_empty()

  claim result.workdays.size == outcomes.size
  claim every i, row in result.workdays { row == outcomes[i].row() }
  claim result.won + result.lost + result.tied == outcomes.size

  workdays = outcomes.map(outcome => outcome.row())
  trips = outcomes.flat_map(outcome => outcome.rulebook.trips)
  against = outcomes.flat_map(outcome => outcome.against.trips)
  Comparison {
    workdays,
    won: workdays.count(row => row.rulebook.penalty < row.against.penalty),
    lost: workdays.count(row => row.rulebook.penalty > row.against.penalty),
    tied: workdays.count(row => row.rulebook.penalty == row.against.penalty),
    total: Total { rulebook: waits.of(trips), against: waits.of(against) },
    by_hour: by_hour(trips, against),
    by_floor: by_floor(trips, against),
    unluckiest: unluckiest(rulebook, outcomes),
    cars_sent: cars_sent(rulebook, outcomes.flat_map(outcome => outcome.rulebook.senders)),
  }
}

pub fn Outcome.row(self) -> Row {
  claim result.rulebook == waits.of(@rulebook.trips) and result.against == waits.of(@against.trips)
  claim if @trial.occasion is :night(_, rivals) {
    result.rank == score.rank(result.rulebook.penalty, rivals)
  }

  tried = waits.of(@rulebook.trips)
  Row {
    day: @trial.occasion.day(),
    date: @trial.occasion.date(),
    repair: @trial.workday.repair.record(),
    rulebook: tried,
    against: waits.of(@against.trips),
    against_rules: @trial.against_rules,
    rank: @trial.occasion.rank(tried.penalty),
  }
}

// Both sides have the same passengers, so their hours line up, and so do their floors.
fn by_hour(trips: [Trip], against: [Trip]) -> List<HourTotal> {
  (hours, others) = (report.by_hour(trips), report.by_hour(against))
  List.filled_by(hours.size, i => {
    HourTotal { from: hours[i].from, rulebook: hours[i].waits, against: others[i].waits }
  })
}

fn by_floor(trips: [Trip], against: [Trip]) -> List<FloorTotal> {
  (floors, others) = (report.by_floor(trips), report.by_floor(against))
  List.filled_by(floors.size, i => {
    FloorTotal { floor: floors[i].floor, rulebook: floors[i].waits, against: others[i].waits }
  })
}

// A tie goes to the workday that's listed first.
fn unluckiest(rulebook: Rulebook, outcomes: [Outcome]) -> Unluckiest {
  trips = outcomes.map(outcome => report.unluckiest(outcome.rulebook.trips))
  worst = trips.find_max_by(trip => trip.wait()) else panic("there's at least one workday")
  trial = outcomes[worst].trial
  Unluckiest {
    day: trial.occasion.day(),
    date: trial.occasion.date(),
    story: story.tell(trips[worst], rulebook, trial.workday),
  }
}

fn cars_sent(rulebook: Rulebook, senders: [RuleIndex]) -> List<List<Int>> {
  var counts = rulebook.periods.map(period => List.filled(period.rules.size, 0))
  for sender in senders { counts[sender.period][sender.rule] += 1 }
  counts
}
