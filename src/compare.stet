// The route that compares two rulebooks. It saves nothing.
import error
import json { Json }
import server/http { Request, SignedIn }
import server/rate
import server/verbs { Verbs }
import ./access
import ./comparison { Comparison, Origin, Trial }
import ./practice
import ./referee { Referee }
import ./rulebook { Rulebook }
import ./state { database, State }
import ./workday

pub fn add_routes(edit router: http.Router<Text>) {
  // This counts as a write because it spends the caller's allowance.
  // allow(mass-assignment): these rulebooks are only played.
  router.write("POST /compare", compare)
}

pub data Wanted is Json { rulebook: Rulebook, days: Days, against: Rulebook? = none }

pub type Days = List<u32>
  where 1 <= it.size <= 10, "must have 1 to 10 days",
    Set.of(it).size == it.size, "must have no repeats"

fn compare(caller: SignedIn<Text>, request: Request, wanted: Wanted) -> Comparison {
  trials = database.read(request, state => trials_for(state, caller, wanted))
  rate.enforce(practice.practice_days, caller.id, trials.size)
  :compared(compared) = Referee.compare(wanted.rulebook, trials)
    else fail error.unavailable("the comparison was interrupted")
  compared
}

pub fn trials_for(state: State, caller: SignedIn<Text>, wanted: Wanted) -> List<Trial> {
  wanted.days.map(day => practice_trial(state, caller, day, wanted.against))
}

fn practice_trial(state: State, caller: SignedIn<Text>, day: u32, given: Rulebook?) -> Trial {
  (against, against_rules) = opponent(given, access.own_rulebook(state, caller)?.1)
  Trial { day, workday: workday.draw(day), against, against_rules }
}

fn opponent(given: Rulebook?, own: Rulebook?) -> (Rulebook, Origin) {
  if given is some(rules) { return (rules, :given) }
  if own is some(rules) { (rules, :own) } else { (rulebook.house, :house) }
}
