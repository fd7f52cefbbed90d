// The stored data, and the rules that every change to it follows.
import time { Date }
import server/private_rows { Private }
import server/saved_state { Tx }
import server/store
import ./recipe { Recipe }
import ./report { Report }
import ./rulebook { Rulebook }
import ./waits { Waits }
import ./workday { RepairRecord }

// The seed and the repair together fix the workday, as recipe.stet explains. `house` is how the
// house rules fared on it.
pub type Night { seed: u64, pub readonly repair: RepairRecord, pub readonly house: Waits }

pub Night is store.Row

pub fn Night.new(seed: u64, take repair: RepairRecord, house: Waits) -> Night {
  Night { seed, repair, house }
}

// This holds the seed, so main.stet says who may ask for it.
pub fn Night.secret_recipe(self) -> Recipe { Recipe(@seed, @repair) }

// A player's part in a night, which anyone may see. `waits` is none until it's been played.
pub data Entry { name: Text, waits: Waits? = none }

pub fn Entry.played_waits(self) -> Waits { @waits else panic("its night has finished") }

pub data EntryIndexes { player: store.Index<Text>, unplayed: store.Index<Date> }

pub EntryIndexes is store.Indexes<(Date, Text), Entry> {
  fn add_keys(edit self, key: (Date, Text), entry: Entry) {
    @player.add(key.1)
    if entry.waits is none { @unplayed.add(key.0) }
  }
}

pub type State {
  // By player and first workday. A rulebook plays until one with a later date takes over, so a new
  // one never disturbs a night that's being played.
  pub rulebooks: store.Table<(Text, Date), Private<Rulebook>> = store.Table(),
  pub nights: store.Table<Date, Night> = store.Table(),
  pub entries: store.Table<(Date, Text), Entry, store.InMemory, EntryIndexes> = store.Table(),
  pub reports: store.Table<(Text, Date), Private<Report>> = store.Table(),
}

pub State is store.Tables

pub const database = saved_state.Database<State>.new()

pub fn State.last_night(self) -> Date? {
  claim if result is some(last) { @nights.row(last) is not none }
  claim every date: Date {
    @nights.row(date) is none or (result is some(last) and date <= last)
  }

  @nights.all().reversed().limit(1).keys().first()
}

// A workday is closed to new rules once it, or a later one, has been drawn.
pub fn State.is_closed(self, date: Date) -> Bool {
  claim result == any drawn: Date { drawn >= date and @nights.row(drawn) is not none }

  @last_night() is some(last) and date <= last
}

pub fn State.is_finished(self, date: Date) -> Bool {
  claim result == every player: Text {
    @entries.row((date, player)) is none or @entries.row((date, player))?.waits is not none
  }

  @entries.count_by(it => it.unplayed, date) == 0
}

// The library calls this as the member who has left.
pub fn State.remove_member(edit self, edit tx: Tx, _member_id: Str) {
  // Everything of theirs goes, and nothing of anyone else's.
  claim every key: (Date, Text) {
    @entries.row(key) == if key.1 == tx.user_id { none } else { (old @entries).row(key) }
  }

  claim every key: (Text, Date) {
    if key.0 == tx.user_id {
      @rulebooks.row(key) is none and @reports.row(key) is none
    } else {
      @rulebooks.row(key) == (old @rulebooks).row(key)
        and @reports.row(key) == (old @reports).row(key)
    }
  }

  // A new table won't compile until it's listed here.
  State { rulebooks: _, nights: _, entries: _, reports: _ } = self

  _ = @rulebooks.remove_range(:under(tx.user_id))
  _ = @reports.remove_range(:under(tx.user_id))
  keys = @entries.all_with_key(it => it.player, tx.user_id).keys()
  prove every key: (Date, Text) {
    keys.has(key) == (key.1 == tx.user_id and @entries.row(key) is not none)
  }

  for done, key in keys {
    invariant every other: (Date, Text) {
      @entries.row(other) == if keys[..done].has(other) { none } else { (old @entries).row(other) }
    }

    @entries.remove(key)
  }
}

pub State is saved_state.Stored {
  keeps_members = true
  keeps_jobs = true

  fn rules(before: State, after: State, edit tx: Tx) {
    State { rulebooks, nights, entries, reports } = after  // A new table has to be listed here.

    own_rulebooks = rulebooks.all_changes(before.rulebooks, ((player, _), _, new) => {
      player == tx.user_id and (new is none or new?.owner == player)
    })

    kept_own_rulebooks =
      tx.keeps_rule("a player can change only their own rulebooks", own_rulebooks)
    proved require kept_own_rulebooks

    in_time = rulebooks.all_changes(before.rulebooks, ((_, since), _, new) => {
      new is none or not before.is_closed(since)
    })

    kept_in_time = tx.keeps_rule("no rules are submitted for a workday that's been drawn", in_time)
    proved require kept_in_time

    // Otherwise a turn could be played with older rules, or wait forever for any.
    stays = rulebooks.all_changes(before.rulebooks, ((player, since), _, new) => {
      new is not none
        or not before.is_closed(since)
        or entries.count_by(it => it.player, player) == 0
    })

    kept_stays = tx.keeps_rule("rules that have played stay as long as their player does", stays)
    proved require kept_stays

    drawn_once = nights.all_changes(before.nights, (date, _, _) => not before.is_closed(date))
    kept_drawn_once = tx.keeps_rule("nights are drawn in order, and never change", drawn_once)
    proved require kept_drawn_once

    played_once = entries.all_changes(before.entries, ((date, player), was, new) => {
      match (was, new) {
        (none, _) => nights.has(date) and not before.nights.has(date) and new?.waits is none
        (some(earlier), some(later)) => earlier.waits is none and later.name == earlier.name
        (some(_), none) => player == tx.user_id
      }
    })

    kept_played_once =
      tx.keeps_rule("an entry is made at the draw, and its result never changes", played_once)
    proved require kept_played_once

    true_reports = reports.all_changes(before.reports, ((player, _), was, new) => match new {
      some(report) => was is none and report.owner == player
      none => player == tx.user_id
    })

    kept_true_reports =
      tx.keeps_rule("a report belongs to its player, and never changes", true_reports)
    proved require kept_true_reports

    results_have_reports = entries.all_changes(before.entries, ((date, player), _, new) => {
      if new is some(entry) {
        entry.waits is none or reports.has((player, date))
      } else {
        not reports.has((player, date))
      }
    })

    reports_have_results = reports.all_changes(before.reports, ((player, date), _, new) => {
      (new is not none) == (entries.get((date, player))?.waits is not none)
    })

    kept_together = tx.keeps_rule(
      "a result and its report come and go together",
      results_have_reports and reports_have_results,
    )
    proved require kept_together
  }
}
