// A referee that draws a night as an older release might have, with its repair at another time than
// its seed now gives. Turns and comparisons are played as usual.
import ./clock { hour }
import ./day
import ./referee { Referee }
import ./report { RepairNotice }
import ./rulebook
import ./waits { Waits }
import ./workday { Repair }

pub data OlderNights {}

pub OlderNights is Referee {
  forward play, compare

  fn play_house(self, seed: u64) -> (RepairNotice, Waits) {
    var drawn = workday.draw(seed)
    Repair { car, from, until } = drawn.repair
    moved = if from == 12 * hour { 9 * hour } else { 12 * hour }
    drawn.repair = Repair { car, from: moved, until: moved + until - from }
    (report.repair_notice(drawn), waits.of(day.play(rulebook.house, drawn).trips))
  }
}
