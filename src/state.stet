// The stored data, and the rules that every change to it follows.
import time { Date }
import server/private_rows { Private }
import server/saved_state { Tx }
import server/store
import ./rulebook { Rulebook }

pub type State {
  // By player and first workday. A rulebook plays until one with a later date takes over, so a new
  // one never disturbs a night that's being played.
  pub rulebooks: store.Table<(Text, Date), Private<Rulebook>> = store.Table(),
}

pub State is store.Tables

pub const database = saved_state.Database<State>.new()

// The library calls this as the member who has left.
pub fn State.remove_member(edit self, edit tx: Tx, _member_id: Str) {
  State { rulebooks: _ } = self  // A new table won't compile until it's listed here.
  _ = @rulebooks.remove_range(:under(tx.user_id))
}

pub State is saved_state.Stored {
  keeps_members = true

  fn rules(before: State, after: State, edit tx: Tx) {
    State { rulebooks } = after  // A new table won't compile until it's listed here.

    own_rulebooks = rulebooks.all_changes(before.rulebooks, ((player, _), _, new) => {
      player == tx.user_id and (new is none or new?.owner == player)
    })

    tx.guard_rule("a player can change only their own rulebooks", own_rulebooks)
  }
}
