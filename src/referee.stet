// Plays the workdays of nights and comparisons. It's a port so that a test can skip the 46,800
// seconds of each, and try many more faults or requests.
import cores
import ./comparison { Comparison, Outcome, Trial }
import ./day
import ./recipe { Recipe }
import ./report { Report }
import ./rulebook { Rulebook }
import ./waits { Waits }
import ./workday { RepairRecord }

pub port Referee {
  // Returns the workday's repair, and how the house rules fare on it.
  play_house(seed: u64) pure -> (RepairRecord, Waits)

  play(rules: Rulebook, recipe: Recipe) within forever -> played(Report) | interrupted
  compare(rules: Rulebook, trials: [Trial]) within forever -> compared(Comparison) | interrupted
}

default Referee = FullDays {}

pub type FullDays {}

pub FullDays is Referee {
  fn play_house(self, seed: u64) -> (RepairRecord, Waits) {
    spec repair = result.0
    spec house = result.1
    claim house == waits.of(day.play(rulebook.house, workday.draw(seed)).trips)

    // With this repair, the players get the very workday that the house rules played.
    claim Recipe(seed, repair).workday() == workday.draw(seed)

    drawn = workday.draw(seed)
    (drawn.repair.record(), waits.of(day.play(rulebook.house, drawn).trips))
  }

  fn play(self, rules: Rulebook, recipe: Recipe) -> Referee.play {
    claim if result is :played(made) { made == report.make(rules, recipe.workday()) }

    played = cores.compute(() => report.make(rules, recipe.workday()))
    :played(played else return :interrupted)
  }

  // Each workday is computed apart, so that other players' work can get in between them.
  fn compare(self, rules: Rulebook, trials: [Trial]) -> Referee.compare {
    claim if result is :compared(made) {
      made.workdays.size == trials.size
        and every i, row in made.workdays { row == comparison.play(rules, trials[i]).row() }
    }

    var outcomes = List<Outcome>()
    for done, trial in trials {
      invariant outcomes.size == done
      invariant every i, outcome in outcomes { outcome == comparison.play(rules, trials[i]) }

      outcomes.push(cores.compute(() => comparison.play(rules, trial)) else return :interrupted)
    }

    :compared(cores.compute(() => comparison.of(rules, outcomes)) else return :interrupted)
  }
}
