// The routes by which a player submits a rulebook and reads it back.
import error
import json { Json }
import time { Date }
import server/http { Request, Response, SignedIn }
import server/private_rows { Private }
import server/verbs { Verbs }
import ./access
import ./rulebook { Rulebook }
import ./state { database, State }

pub fn add_routes(edit router: http.Router<Text>) {
  // allow(mass-assignment): every field of a rulebook is the player's to set.
  router.write("PUT /rulebook", submit)
  router.read("GET /rulebook", show)
}

pub data Submission is Json { plays_from: Date, rulebook: Rulebook }

fn submit(caller: SignedIn<Text>, request: Request, rulebook: Rulebook) -> Response {
  database.write(request, caller, (state, tx) => {
    plays_from = replace_rules(edit state, tx.user_id, rulebook, time.date(tx.now))
    http.json_of(200, Submission { plays_from, rulebook })
  })
}

// Returns the first workday that the new rules play.
fn replace_rules(edit state: State, player: Str, rulebook: Rulebook, today: Date) -> Date {
  // They're in time for every workday from today on that hasn't been drawn, and for no other.
  claim every date: Date {
    (date >= result) == (date >= today and not state.is_closed(date))
  }

  // They play all of those, whatever was sent before and however the clock stood then.
  claim every date: Date {
    date < result or access.rulebook_for(state, player, date) == rulebook
  }

  claim every date: Date {
    date >= result
      or state.rulebooks.row((player, date)) == (old state).rulebooks.row((player, date))
  }

  plays_from = first_open_workday(state, today)
  withdraw_rules_after(edit state, player, plays_from)
  state.rulebooks.put((player, plays_from), Private(player, rulebook))
  prove every date: Date {
    date < plays_from or access.is_in_force(state, player, plays_from, date)
  }

  plays_from
}

// If the clock has been set back, rules that were sent earlier can have a later date.
fn withdraw_rules_after(edit state: State, player: Str, date: Date) {
  claim every key: (Text, Date) {
    state.rulebooks.row(key)
      == if key.0 == player and key.1 > date { none } else { (old state).rulebooks.row(key) }
  }

  keys = state.rulebooks.keys_in(:under(player))
  for done, key in keys {
    invariant every other: (Text, Date) {
      state.rulebooks.row(other)
        == if keys[..done].has(other) and other.1 > date {
          none
        } else {
          (old state).rulebooks.row(other)
        }
    }

    if key.1 > date { state.rulebooks.remove(key) }
  }
}

// That's today, unless the clock has been set back past a draw.
fn first_open_workday(state: State, today: Date) -> Date {
  claim every date: Date {
    (date >= result) == (date >= today and not state.is_closed(date))
  }

  last = state.last_night() else return today
  if last < today { today } else { last.plus_days(1) else panic("the calendar has run out") }
}

fn show(caller: SignedIn<Text>, request: Request) -> Submission {
  database.read(request, state => own_submission(state, caller))
}

pub fn own_submission(state: State, caller: SignedIn<Text>) -> Submission {
  (plays_from, rulebook) = error.found(access.own_rulebook(state, caller))
  Submission { plays_from, rulebook }
}
