// Referees that save a night as an older release might have.
import ./clock { hour }
import ./day
import ./referee { Referee }
import ./report { RepairNotice }
import ./rulebook { Rulebook }
import ./score { Seconds }
import ./waits { Waits }
import ./workday { Repair }

// This draws the repair at another time than its seed now gives. Turns and comparisons are played
// as usual.
pub data OlderNights {}

pub OlderNights is Referee {
  forward play, compare

  fn play_house(self, seed: u64) -> (RepairNotice, Waits) {
    var drawn = workday.draw(seed)
    Repair { car, from, until } = drawn.repair
    moved = if from == 12 * hour { 9 * hour } else { 12 * hour }
    drawn.repair = Repair { car, from: moved, until: moved + until - from }
    (report.repair_notice(drawn), waits.of(day.play(rulebook.house, drawn).trips))
  }
}

// This counts everyone who was left waiting as a ride of 0 s, in a turn's result.
pub data OlderRides {}

pub OlderRides is Referee {
  forward play_house, compare

  fn play(self, rules: Rulebook, seed: u64, repair: RepairNotice) -> Referee.play {
    played = referee.night_workday(seed, repair)
    rides = day.play(rules, played).trips.map(trip => Int(trip.ride()))
    var made = report.make(rules, played)
    made.waits.mean_ride = Seconds.units(10 * rides.sum()).div(rides.size, :half_up)
    :played(made)
  }
}
