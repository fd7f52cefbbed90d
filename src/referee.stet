// Plays the workdays of nights and comparisons. It's a port so that a test can skip the 46,800
// seconds of each, and try many more faults or requests.
import cores
import ./comparison { Comparison, Outcome, Trial }
import ./day
import ./report { Report }
import ./rulebook { Rulebook }
import ./waits { Waits }
import ./workday { RepairRecord, Workday }

pub port Referee {
  // Returns the workday's repair, and how the house rules fare on it.
  play_house(seed: u64) pure -> (RepairRecord, Waits)

  play(rules: Rulebook, seed: u64, repair: RepairRecord) within forever
    -> played(Report) | interrupted

  compare(rules: Rulebook, trials: [Trial]) within forever -> compared(Comparison) | interrupted
}

// Returns a night's workday, from the seed and the repair that were saved with it. The seed alone
// won't do, since older nights were drawn when a repair could start only from 09:00 to 16:00.
pub fn night_workday(seed: u64, repair: RepairRecord) -> Workday {
  claim result.passengers == workday.draw(seed).passengers
  claim result.repair.car == workday.draw(seed).repair.car
  claim result.repair.from == repair.from.second and result.repair.until == repair.until.second

  var drawn = workday.draw(seed)
  drawn.repair.from = repair.from.second
  drawn.repair.until = repair.until.second
  drawn
}

default Referee = FullDays {}

pub type FullDays {}

pub FullDays is Referee {
  fn play_house(self, seed: u64) -> (RepairRecord, Waits) {
    claim result.1 == waits.of(day.play(rulebook.house, workday.draw(seed)).trips)

    // With this repair, the players get the very workday that the house rules played.
    claim night_workday(seed, result.0) == workday.draw(seed)

    drawn = workday.draw(seed)
    (drawn.repair.record(), waits.of(day.play(rulebook.house, drawn).trips))
  }

  fn play(self, rules: Rulebook, seed: u64, repair: RepairRecord) -> Referee.play {
    claim if result is :played(made) { made == report.make(rules, night_workday(seed, repair)) }

    played = cores.compute(() => report.make(rules, night_workday(seed, repair)))
    :played(played else return :interrupted)
  }

  // Each workday is computed apart, so that other players' work can get in between them.
  fn compare(self, rules: Rulebook, trials: [Trial]) -> Referee.compare {
    claim if result is :compared(made) {
      made.workdays.size == trials.size
        and every i, row in made.workdays { row == comparison.play(rules, trials[i]).row() }
    }

    var outcomes = List<Outcome>()
    for done, trial in trials {
      invariant outcomes.size == done
      invariant every i, outcome in outcomes { outcome == comparison.play(rules, trials[i]) }

      outcomes.push(cores.compute(() => comparison.play(rules, trial)) else return :interrupted)
    }

    :compared(cores.compute(() => comparison.of(rules, outcomes)) else return :interrupted)
  }
}
