// A referee for tests that make up hundreds of requests. It plays nights in full, but answers a
// comparison with the rules and repairs that it was asked to play, so that any leak of those shows.
import json
import ../comparison { Comparison, Total, Trial, Unluckiest }
import ../referee { Referee }
import ../rulebook { Rulebook }
import ../story { Story }
import ../trip { Trip }
import ../waits

pub data QuickComparisons {}

pub QuickComparisons is Referee {
  forward play_house, play

  fn compare(self, rules: Rulebook, trials: [Trial]) -> Referee.compare {
    name = json.encode(rules) + trials.map(describe).join("")
    ignored = waits.of([Trip { passenger: trials[0].workday.passengers[0], fate: :waiting }])
    :compared(Comparison {
      workdays: [],
      won: 0,
      lost: 0,
      tied: 0,
      total: Total { rulebook: ignored, against: ignored },
      by_hour: [],
      by_floor: [],
      unluckiest: Unluckiest {
        day: none,
        date: none,
        story: Story { name, from: 0, to: 1, wait: 0, lines: [] },
      },
      cars_sent: [],
    })
  }
}

fn describe(trial: Trial) -> Text {
  repair = json.encode(trial.workday.repair.record())
  "{trial.occasion} {repair} {trial.against_rules} {json.encode(trial.against)}"
}
