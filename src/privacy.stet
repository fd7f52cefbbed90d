// Proves that no GET or comparison depends on another player's rulebooks or reports. Nothing calls
// this code.
//
// Each reply that's made from the stored data has a proof at the end of this file. For a new route,
// copy one of those, and give it the route's inputs and the function that makes its reply.
import error
import time { Date }
import server/http { SignedIn }
import server/private_rows { Private }
import ./compare
import ./health
import ./report { Report }
import ./results { PageQuery }
import ./rulebook { Rulebook }
import ./standings
import ./state { State }
import ./submissions

// The row to save at a key, or none to remove it.
pub type Secret = rulebook(Rulebook?) | report(Report?)

// A caller asks the same thing twice, and in between, the secret at this key changes.
pub data Probe { caller: SignedIn<Text>, key: (Text, Date), secret: Secret }

fn change_secret(edit state: State, key: (Text, Date), secret: Secret) {
  match secret {
    :rulebook(some(row)) => state.rulebooks.put(key, Private(key.0, row))
    :rulebook(none) => state.rulebooks.remove(key)
    :report(some(row)) => state.reports.put(key, Private(key.0, row))
    :report(none) => state.reports.remove(key)
  }
}

// A refusal could give a secret away too.
type Outcome<T> = replied(T) | refused(error.Error)

inline fn outcome<T: Owned>(state: State, reply: fn(State) -> T fails error.Error) -> Outcome<T>
    fails nothing {
  :replied(reply(state) catch refusal { return :refused(refusal) })
}

// Whether the caller is told the same both times, unless the secret is their own. This and
// `outcome` are inline so that each proof can see which function makes its reply.
inline fn shows_nothing<T: Owned>(
  edit state: State,
  probe: Probe,
  reply: fn(State) -> T fails error.Error,
) -> ProofOnly<Bool> fails nothing {
  if probe.key.0 == probe.caller.id { return proof_only(true) }
  before = outcome(state, reply)
  change_secret(edit state, probe.key, probe.secret)
  after = outcome(state, reply)
  proof_only(identical(before, after))
}

pub fn night_list_keeps_secrets(edit state: State, probe: Probe, page: PageQuery) -> ProofOnly<Bool>
    fails nothing {
  claim result

  shows_nothing(edit state, probe, seen => results.night_list(seen, page))
}

pub fn night_results_keep_secrets(edit state: State, probe: Probe, date: Date) -> ProofOnly<Bool>
    fails nothing {
  claim result

  shows_nothing(edit state, probe, seen => results.night_results(seen, date))
}

pub fn night_report_keeps_secrets(edit state: State, probe: Probe, date: Date) -> ProofOnly<Bool>
    fails nothing {
  claim result

  shows_nothing(edit state, probe, seen => results.night_report(seen, probe.caller, date))
}

pub fn league_table_keeps_secrets(edit state: State, probe: Probe) -> ProofOnly<Bool>
    fails nothing {
  claim result

  shows_nothing(edit state, probe, seen => standings.league_table(seen))
}

pub fn own_submission_keeps_secrets(edit state: State, probe: Probe) -> ProofOnly<Bool>
    fails nothing {
  claim result

  shows_nothing(edit state, probe, seen => submissions.own_submission(seen, probe.caller))
}

pub fn health_keeps_secrets(
  edit state: State,
  probe: Probe,
  today: Date,
  hour: time.Hour,
) -> ProofOnly<Bool> fails nothing {
  claim result

  shows_nothing(edit state, probe, seen => health.are_nights_on_time(seen, today, hour))
}

// A comparison takes nothing from the store but a trial for each of its workdays.
pub fn practice_trial_keeps_secrets(
  edit state: State,
  probe: Probe,
  day: u32,
  given: Rulebook?,
) -> ProofOnly<Bool> fails nothing {
  claim result

  shows_nothing(edit state, probe, seen => compare.practice_trial(seen, probe.caller, day, given))
}

pub fn night_trial_keeps_secrets(
  edit state: State,
  probe: Probe,
  date: Date,
  given: Rulebook?,
) -> ProofOnly<Bool> fails nothing {
  claim result

  shows_nothing(edit state, probe, seen => compare.night_trial(seen, probe.caller, date, given))
}
