// Proves that no GET or comparison depends on another player's rulebooks or reports. Nothing calls
// this code.
import error
import time { Date }
import server/http { SignedIn }
import server/private_rows { Private }
import ./compare
import ./comparison { Trial }
import ./health
import ./report { Report }
import ./results { NightList, NightReport, NightResults, PageQuery }
import ./rulebook { Rulebook }
import ./standings { LeagueTable }
import ./state { State }
import ./submissions { Submission }

// Every GET route that reads the stored data. Add a case for each new one.
pub type Get =
  | nights(PageQuery)
  | night(Date)
  | report(Date)
  | standings
  | rulebook
  | health(today: Date, hour: time.Hour)

type Reply =
  | nights(NightList)
  | night(NightResults)
  | report(NightReport)
  | standings(LeagueTable)
  | rulebook(Submission)
  | health(Bool)
  | trial(Trial)
  | refused(error.Error)

fn reply_to(state: State, caller: SignedIn<Text>, get: Get) -> Reply fails nothing {
  {
    match get {
      :nights(page) => Reply.nights(results.night_list(state, page))
      :night(date) => :night(results.night_results(state, date))
      :report(date) => :report(results.night_report(state, caller, date))
      :standings => :standings(standings.league_table(state))
      :rulebook => :rulebook(submissions.own_submission(state, caller))
      :health(today, hour) => :health(health.are_nights_on_time(state, today, hour))
    }
  } catch refusal {
    :refused(refusal)
  }
}

// Saving, replacing or removing someone else's report makes no difference to any reply.
pub fn others_reports_change_no_reply(
  edit state: State,
  caller: SignedIn<Text>,
  get: Get,
  key: (Text, Date),
  other: Report?,
) -> ProofOnly<Bool> fails nothing {
  claim result

  if key.0 == caller.id { return proof_only(true) }
  before = reply_to(state, caller, get)
  if other is some(row) {
    state.reports.put(key, Private(key.0, row))
  } else {
    state.reports.remove(key)
  }

  after = reply_to(state, caller, get)
  proof_only(identical(before, after))
}

// Nor does anything that happens to someone else's rulebooks.
pub fn others_rulebooks_change_no_reply(
  edit state: State,
  caller: SignedIn<Text>,
  get: Get,
  key: (Text, Date),
  other: Rulebook?,
) -> ProofOnly<Bool> fails nothing {
  claim result

  if key.0 == caller.id { return proof_only(true) }
  before = reply_to(state, caller, get)
  if other is some(row) {
    state.rulebooks.put(key, Private(key.0, row))
  } else {
    state.rulebooks.remove(key)
  }

  after = reply_to(state, caller, get)
  proof_only(identical(before, after))
}

pub type Secret = rulebook(Rulebook?) | report(Report?)

fn change_secret(edit state: State, key: (Text, Date), secret: Secret) {
  match secret {
    :rulebook(some(row)) => state.rulebooks.put(key, Private(key.0, row))
    :rulebook(none) => state.rulebooks.remove(key)
    :report(some(row)) => state.reports.put(key, Private(key.0, row))
    :report(none) => state.reports.remove(key)
  }
}

// A comparison takes nothing from the store but a trial for each of its workdays.
pub fn others_secrets_change_no_practice_trial(
  edit state: State,
  caller: SignedIn<Text>,
  day: u32,
  given: Rulebook?,
  key: (Text, Date),
  other: Secret,
) -> ProofOnly<Bool> fails nothing {
  claim result

  if key.0 == caller.id { return proof_only(true) }
  before = compare.practice_trial(state, caller, day, given)
  change_secret(edit state, key, other)
  after = compare.practice_trial(state, caller, day, given)
  proof_only(identical(before, after))
}

fn replay(state: State, caller: SignedIn<Text>, date: Date, given: Rulebook?) -> Reply
    fails nothing {
  :trial(compare.night_trial(state, caller, date, given) catch refusal { return :refused(refusal) })
}

pub fn others_secrets_change_no_night_trial(
  edit state: State,
  caller: SignedIn<Text>,
  date: Date,
  given: Rulebook?,
  key: (Text, Date),
  other: Secret,
) -> ProofOnly<Bool> fails nothing {
  claim result

  if key.0 == caller.id { return proof_only(true) }
  before = replay(state, caller, date, given)
  change_secret(edit state, key, other)
  after = replay(state, caller, date, given)
  proof_only(identical(before, after))
}
