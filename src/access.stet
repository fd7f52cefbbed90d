// Who may see what. Other modules look inside private rows only through these functions.
import time { Date }
import server/http
import server/private_rows
import ./report { Report }
import ./rulebook { Rulebook }
import ./state { State }

// Returns the caller's newest rulebook, with the first workday that it plays.
pub fn own_rulebook(state: State, caller: http.SignedIn<Text>) -> (Date, Rulebook)? {
  claim before private_rows.read_as(owner) { owner == caller.id }

  newest = state.rulebooks.all().under(caller.id).reversed().limit(1).to_list()
  ((_, since), stored) = try newest.first()
  (since, try stored.read(private_rows.read_as(caller.id)))
}

// Returns the caller's report on a night, with the rulebook that played it.
pub fn own_report(state: State, caller: http.SignedIn<Text>, date: Date) -> (Report, Rulebook)? {
  claim before private_rows.read_as(owner) { owner == caller.id }

  stored = try state.reports.get((caller.id, date))
  report = try stored.read(private_rows.read_as(caller.id))
  (report, rulebook_for(state, caller.id, date) else panic("a report's rulebook is kept"))
}

// Returns the rulebook that plays a workday. This takes any player, so package.stet lets only the
// nightly work call it.
pub fn rulebook_for(state: State, player: Str, date: Date) -> Rulebook? {
  claim every since: Date {
    if is_in_force(state, player, since, date)
        and state.rulebooks.row((player, since)) is some(stored) {
      result == stored.read(private_rows.read_as(player))
    }
  }

  claim result is none or any since: Date { is_in_force(state, player, since, date) }

  // A player saves at most one rulebook for each date, so there are few to pass over.
  for row in state.rulebooks.all().under(player).reversed() {
    invariant every since: Date {
      since > date
        or state.rulebooks.row((player, since)) is none
        or _rest.rows_left().has((player, since))
    }

    if row.key().1 <= date {
      prove is_in_force(state, player, row.key().1, date)
      return try row.value().read(private_rows.read_as(player))
    }
  }

  none
}

// Of the player's rulebooks that were in time for this workday, the one from `since` is the newest.
pub spec fn is_in_force(state: State, player: Str, since: Date, date: Date) -> Bool {
  state.rulebooks.row((player, since)) is not none and since <= date and every later: Date {
    not (since < later <= date) or state.rulebooks.row((player, later)) is none
  }
}
