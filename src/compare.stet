// The route that compares two rulebooks. It saves nothing.
import error
import json { Json }
import time { Date }
import server/http { Request, SignedIn }
import server/rate
import server/saved_state
import server/verbs { Verbs }
import ./access
import ./comparison { Comparison, Origin, Trial }
import ./practice
import ./referee { Referee }
import ./results { has_lower_penalty }
import ./rulebook { Rulebook }
import ./score
import ./state { database, State }
import ./workday { Workday }

const limits = http.Options {
  max_body: 513 * 1024,  // Two of the largest rulebooks fit, with a list of workdays.

  // The slowest comparison takes about ten seconds, and longer if it shares the cores with others.
  // The referee lets other requests run meanwhile.
  cpu: 60s,
  time_limit: 10m,
}

pub fn add_routes(edit router: http.Router<Text>) {
  // This counts as a write because it spends the caller's allowance.
  // allow(mass-assignment): these rulebooks are only played.
  router.with(limits, group => group.write("POST /compare", compare))
}

data CompareBody { rulebook: Rulebook, against: Rulebook?, days: Days?, nights: Nights? }
  where (days is none) != (nights is none), "must have either days or nights"

CompareBody is Json

const max_workdays = 10

type Days = List<u32>
  where 1 <= it.size <= max_workdays, "must have 1 to 10 days",
    Set.of(it).size == it.size, "must have no repeats"

type Nights = List<Date>
  where 1 <= it.size <= max_workdays, "must have 1 to 10 dates",
    Set.of(it).size == it.size, "must have no repeats"

fn compare(caller: SignedIn<Text>, request: Request, body: CompareBody) -> Comparison {
  // So a comparison changes nothing that's stored.
  claim never uses saved_state.Store except [saved_state.Store.state]

  // The caller pays only once every workday has been found, and nothing is played until then.
  claim before rate.enforce(_, player, _) {
    player == caller.id and saved_state.Database.read returned _
  }

  claim before Referee.compare(rules, _) { rules == body.rulebook and rate.enforce returned _ }

  trials = database.read(request, state => trials_for(state, caller, body))
  rate.enforce(practice.practice_days, caller.id, trials.size)
  :compared(compared) = Referee.compare(body.rulebook, trials)
    else fail error.unavailable("the comparison was interrupted")
  compared
}

fn trials_for(state: State, caller: SignedIn<Text>, body: CompareBody) -> List<Trial> {
  if body.days is some(days) {
    return days.map(day => practice_trial(state, caller, day, body.against))
  }

  dates = body.nights else panic("a request has days or nights")
  dates.map(date => night_trial(state, caller, date, body.against))
}

pub fn practice_trial(state: State, caller: SignedIn<Text>, day: u32, given: Rulebook?) -> Trial {
  (against, against_rules) = opponent(given, access.own_rulebook(state, caller)?.1)
  Trial { occasion: :practice(day), workday: workday.draw(day), against, against_rules }
}

pub fn night_trial(state: State, caller: SignedIn<Text>, date: Date, given: Rulebook?) -> Trial {
  claim if succeeds {
    state.is_finished(date)
      and state.nights.row(date) is some(night)
      and result.workday == night.secret_recipe().workday()
      and result.occasion == :night(date, rival_penalties(state, caller.id, date))
  }

  played = finished_workday(state, date)
  rivals = rival_penalties(state, caller.id, date)
  (against, against_rules) = opponent(given, access.own_report(state, caller, date)?.1)
  Trial { occasion: :night(date, rivals), workday: played, against, against_rules }
}

// Returns the workday that the league played on a night.
pub fn finished_workday(state: State, date: Date) -> Workday {
  claim succeeds == (state.nights.row(date) is not none and state.is_finished(date))

  night = error.found(state.nights.get(date))
  if not state.is_finished(date) {
    fail error.conflict("that night is still being played", code: "not_played_yet")
  }

  night.secret_recipe().workday()
}

// Returns the penalties of everyone but this player, on a night that has finished.
fn rival_penalties(state: State, player: Str, date: Date) -> List<Int> {
  // Among these, the player's own result takes the place that was published for it.
  spec stored = state.entries.all().under(date).values()
  claim if state.entries.row((date, player))?.waits is some(own) {
    score.rank(own.penalty, result)
      == 1 + stored.count(entry => has_lower_penalty(entry, own.penalty))
  }

  rows = state.entries.all().under(date).to_list()
  prove every (key, entry) in rows { key.0 == date and state.entries.row(key) == entry }
  prove if state.entries.all().under(date).values() returns entries {
    rows.map(row => row.1) == entries
  }

  others = rows.filter((((_, id), _)) => id != player)
  penalties = others.map(((_, entry)) => entry.played_waits().penalty)
  prove if state.entries.row((date, player))?.waits is some(own) {
    penalties.count(other => other < own.penalty)
      == others.count(row => has_lower_penalty(row.1, own.penalty))
  }

  prove if state.entries.row((date, player))?.waits is some(own) {
    others.count(row => has_lower_penalty(row.1, own.penalty))
      == rows.map(row => row.1).count(entry => has_lower_penalty(entry, own.penalty))
  }

  penalties
}

fn opponent(given: Rulebook?, own: Rulebook?) -> (Rulebook, Origin) {
  if given is some(rules) { return (rules, :given) }
  if own is some(rules) { (rules, :own) } else { (rulebook.house, :house) }
}
