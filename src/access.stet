// Who may see what. Other modules look inside private rows only through these functions.
import time { Date }
import server/http
import server/private_rows
import ./rulebook { Rulebook }
import ./state { State }

// Returns the caller's newest rulebook, with the first workday that it plays.
pub fn own_rulebook(state: State, caller: http.SignedIn<Text>) -> (Date, Rulebook)? {
  newest = state.rulebooks.all().under(caller.id).reversed().limit(1).to_list()
  ((_, since), stored) = try newest.first()
  (since, try stored.read(private_rows.read_as(caller.id)))
}
