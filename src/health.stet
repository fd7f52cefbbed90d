// The route that tells a monitor whether the nights are keeping up with the clock.
import error
import time { Date }
import server/http { Anyone, Response }
import server/verbs { Verbs }
import ./state { database, State }

pub fn add_routes(edit router: http.Router<Text>) {
  // `router.health` would reuse an answer from before 01:00.
  router.read("GET /healthz/nights", check_nights)
}

fn check_nights(_: Anyone) -> Response {
  // The clock is read last, or a night that's drawn in between would seem to be ahead of it.
  state = database.state()
  now = Clock.now()
  if not are_nights_on_time(state, time.date(now), time.time_of_day(now).hour) {
    fail error.with_client_message(
      error.unavailable(code: "nights_stopped"),
      "a night is missing, unfinished or ahead of the clock",
    )
  }

  http.text(200, "ok")
}

pub fn are_nights_on_time(state: State, today: Date, hour: time.Hour) -> Bool {
  // From 01:00, a league that has had a night is well only if yesterday's is there and finished.
  claim if result and hour >= 1 and state.last_night() is not none {
    any date: Date {
      time.days_between(date, today) == 1
        and state.nights.row(date) is not none
        and state.is_finished(date)
    }
  }

  // At no hour does it pass over a night that's ahead of the clock, or an older one that's stuck.
  claim every date: Date {
    if result and state.nights.row(date) is not none {
      time.days_between(date, today) >= 1
        and (time.days_between(date, today) == 1 or state.is_finished(date))
    }
  }

  // There's no alarm in a new league, or in one that's up to date.
  claim result
    or state.last_night() is some(newest)
      and (time.days_between(newest, today) != 1 or any date: Date {
        state.nights.row(date) is not none and not state.is_finished(date)
      })

  newest = state.last_night() else return true
  if not may_be_newest(newest, today, hour) { return false }
  state.nights.all()
    .keys()
    .all(date => state.is_finished(date) or may_be_unfinished(date, today, hour))
}

// Yesterday's night has the first hour after midnight in which to be drawn and played.
fn is_grace_hour(hour: time.Hour) -> Bool { hour < 1 }

fn may_be_newest(night: Date, today: Date, hour: time.Hour) -> Bool {
  match time.days_between(night, today) {
    1 => true
    2 => is_grace_hour(hour)  // Yesterday's hasn't been drawn yet.
    else => false
  }
}

fn may_be_unfinished(night: Date, today: Date, hour: time.Hour) -> Bool {
  is_grace_hour(hour) and time.days_between(night, today) == 1
}
