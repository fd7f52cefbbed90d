// Who may see what. Other modules look inside private rows only through these functions.
import time { Date }
import server/http
import server/private_rows
import ./report { Report }
import ./rulebook { Rulebook }
import ./state { State }

// Returns the caller's newest rulebook, with the first workday that it plays.
pub fn own_rulebook(state: State, caller: http.SignedIn<Text>) -> (Date, Rulebook)? {
  newest = state.rulebooks.all().under(caller.id).reversed().limit(1).to_list()
  ((_, since), stored) = try newest.first()
  (since, try stored.read(private_rows.read_as(caller.id)))
}

// Returns the caller's report on a night, with the rulebook that played it.
pub fn own_report(state: State, caller: http.SignedIn<Text>, date: Date) -> (Report, Rulebook)? {
  stored = try state.reports.get((caller.id, date))
  report = try stored.read(private_rows.read_as(caller.id))
  (report, rulebook_for(state, caller.id, date) else panic("a report's rulebook is kept"))
}

// Returns the rulebook that plays a workday. This takes any player, so package.stet lets only the
// nightly work call it.
pub fn rulebook_for(state: State, player: Str, date: Date) -> Rulebook? {
  in_force = state.rulebooks.all().under(player).through((player, date)).reversed().limit(1)
  stored = try in_force.values().first()
  try stored.read(private_rows.read_as(player))
}
