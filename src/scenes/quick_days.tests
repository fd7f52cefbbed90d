// A referee for scenes that are about the league and not the elevators. Its workday has one
// passenger, whose wait tells which seed and which rules were played.
import sim
import ../clock { WallTime }
import ../recipe { Recipe, seed_in }
import ../referee { Referee }
import ../report { Report }
import ../rulebook { Pick, Rulebook }
import ../samples { waited }
import ../story { Story }
import ../waits { Waits }
import ../workday { RepairRecord }

pub data QuickDays {}

pub QuickDays is Referee {
  forward compare

  fn play_house(self, seed: u64) -> (RepairRecord, Waits) {
    (repair_on(seed), waited([house_wait(seed)]))
  }

  fn play(self, rules: Rulebook, recipe: Recipe) -> Referee.play {
    if Hold.stops_turns() or sim.should_fail("play") { return :interrupted }
    Sim.delay(500)  // so that a player can leave, or the server crash, during a turn
    (seed, repair) = (seed_in(recipe), recipe.repair)
    wait = house_wait(seed) + handicap(rules.periods[0].rules.first()?.pick else :nearest)
    unluckiest = Story { name: "", from: 0, to: 1, wait, lines: [] }
    :played(Report { repair, waits: waited([wait]), unluckiest, by_hour: [], by_floor: [] })
  }
}

// No turn is played while a scene has set the hold.
pub port Hold {
  stops_turns() -> Bool
}

pub shared type TurnHold { pub is_set: Bool = false }

pub TurnHold is Hold {
  fn stops_turns(self) -> Bool { @is_set }
}

// How many seconds longer the wait is than under the house rules.
pub table handicap(pick: Pick) -> Int {
  :nearest      => -10
  :emptiest     => 20
  :fewest_stops => 0
}

fn house_wait(seed: u64) -> Int { 10 + Int(seed % 1000) }

fn repair_on(seed: u64) -> RepairRecord {
  from = WallTime { second: clock.opening + Int(seed % 40_000) }
  RepairRecord { car: "A", from, until: WallTime { second: clock.closing } }
}
