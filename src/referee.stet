// Plays the nights' workdays. It's a port so that a test of crashes and races can skip the 46,800
// seconds of each, and try many more faults.
import cores
import ./day
import ./report { RepairNotice, Report }
import ./rulebook { Rulebook }
import ./waits { Waits }
import ./workday

pub port Referee {
  // Returns the workday's repair, and how the house rules fare on it.
  play_house(seed: u64) pure -> (RepairNotice, Waits)

  play(rules: Rulebook, seed: u64) within forever -> played(Report) | interrupted
}

default Referee = FullDays {}

pub type FullDays {}

pub FullDays is Referee {
  fn play_house(self, seed: u64) -> (RepairNotice, Waits) {
    claim result.1 == waits.of(day.play(rulebook.house, workday.draw(seed)).trips)

    drawn = workday.draw(seed)
    (report.repair_notice(drawn), waits.of(day.play(rulebook.house, drawn).trips))
  }

  fn play(self, rules: Rulebook, seed: u64) -> Referee.play {
    claim if result is :played(made) { made == report.make(rules, workday.draw(seed)) }

    :played(cores.compute(() => report.make(rules, workday.draw(seed))) else return :interrupted)
  }
}
