// The routes by which a player submits a rulebook and reads it back.
import error
import json { Json }
import time { Date }
import server/http { Request, Response, SignedIn }
import server/private_rows { Private }
import server/verbs { Verbs }
import ./access
import ./rulebook { Rulebook }
import ./state { database, State }

pub fn add_routes(edit router: http.Router<Text>) {
  // allow(mass-assignment): every field of a rulebook is the player's to set.
  router.write("PUT /rulebook", submit)
  router.read("GET /rulebook", show)
}

pub data Submission is Json { plays_from: Date, rulebook: Rulebook }

fn submit(caller: SignedIn<Text>, request: Request, rulebook: Rulebook) -> Response {
  database.write(request, caller, (state, tx) => {
    plays_from = first_open_workday(state, tx.now)
    state.rulebooks.put((tx.user_id, plays_from), Private(tx.user_id, rulebook))
    http.json_of(200, Submission { plays_from, rulebook })
  })
}

// That's today, unless the clock has been set back past a draw.
fn first_open_workday(state: State, now: Moment) -> Date {
  today = time.date(now)
  last = state.last_night() else return today
  if last < today { today } else { last.plus_days(1) else panic("the calendar has run out") }
}

fn show(caller: SignedIn<Text>, request: Request) -> Submission {
  database.read(request, state => own_submission(state, caller))
}

pub fn own_submission(state: State, caller: SignedIn<Text>) -> Submission {
  (plays_from, rulebook) = error.found(access.own_rulebook(state, caller))
  Submission { plays_from, rulebook }
}
