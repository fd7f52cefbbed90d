// The health check that tells a monitor when the nights have stopped.
import time { Date }
import server/scenarios {
  Reply, anonymous, becomes_true, day, move_clock, set_disk_fault, start, wait,
}
import ../referee { Referee }
import ./helpers { enter, nearest, now, pass_night, today, with_server }
import ./quick_days { Hold, QuickDays, TurnHold }

with Hold = TurnHold {}

fn set_clock(to: Str) {
  moment = time.parse("{to}Z") else panic("{to} isn't a time")
  move_clock(moment - now())
}

fn nights_health() -> Int { anonymous().get("/healthz/nights").status() }

fn expect_alarm_at_one(date: Str) {
  set_clock("{date}T00:59:59")
  expect nights_health() == 200
  set_clock("{date}T01:00:00")
  expect nights_health() == 503 and anonymous().get("/healthz").status() == 200
  expect anonymous().get("/healthz/nights").text_at("error") == "nights_stopped"
}

test "a night that's held up, or can't be saved, is reported from 01:00"
    with scenarios, Referee = QuickDays {} {
  with_server(() => {
    expect nights_health() == 200
    ann = enter("ann", nearest)
    pass_night()
    expect ann.get("/nights/2027-03-01/report").status() == 200 and nights_health() == 200

    Hold.is_set = true
    pass_night()
    expect ann.get("/nights/2027-03-02/report").status() == 409
    expect_alarm_at_one("2027-03-03")
    Hold.is_set = false
    expect becomes_true(5m, () => ann.get("/nights/2027-03-02/report").status() == 200)
    expect nights_health() == 200

    set_disk_fault(:full)
    pass_night()
    expect anonymous().get("/nights/2027-03-03").status() == 404
    expect_alarm_at_one("2027-03-04")
  })
}

test "a night that was drawn while the clock was ahead is reported until it's yesterday's"
    with scenarios, Referee = QuickDays {} {
  with_server(() => {
    ann = enter("ann", nearest)
    for _ in 0..3 { pass_night() }
    move_clock(day * 20)
    wait(10s)
    expect ann.get("/nights/2027-03-23/report").status() == 200
    move_clock(day * -20)
    expect nights_health() == 503 and anonymous().get("/healthz").status() == 200

    for (date, status) in [("2027-03-23", 503), ("2027-03-24", 200)] {
      set_clock("{date}T12:00:00")
      wait(10s)
      expect nights_health() == status
    }
  })
}

type Trouble =
  | hold_turns(Bool)
  | fill_disk(Bool)
  | move_clock(days: DaysOff, to: Hour)
  | next_day(to: Hour)
  | restart

type DaysOff = Int where -2 <= it <= 3
type Troubles = List<Trouble> where it.size <= 10

table Hour   | time: Str {
  midnight   | "00:00:00"
  before_one | "00:59:30"
  one        | "01:00:00"
  late       | "23:59:00"
}

// What someone who read the list of nights, with an eye on the clock, would say.
fn looks_well(listed: Reply, at: Moment) -> Bool {
  // For each night, how many days ago it was and whether it has finished.
  nights = List.filled_by(listed.int_at("nights.size"), index => {
    date = Date.parse(listed.text_at("nights.{index}.date")) else panic("a night has a date")
    (time.days_between(date, time.date(at)), listed.json_at("nights.{index}.is_finished") == "true")
  })

  is_early = time.time_of_day(at).hour == 0
  match nights {
    [] => true
    [(1, is_finished), ..] => (is_finished or is_early) and nights[1..].all(night => night.1)
    [(2, _), ..] => is_early and nights.all(night => night.1)
    else => false
  }
}

fn expect_true_health() {
  loop {
    listed = anonymous().get("/nights")
    (asked_at, status) = (now(), nights_health())
    if anonymous().get("/nights").body != listed.body { continue }  // A job got in between.
    expect status == if looks_well(listed, asked_at) { 200 } else { 503 }
    return
  }
}

fn check_health_through(troubles: [Trouble]) {
  with_server(() => {
    _ = enter("ann", nearest)
    pass_night()
    for trouble in troubles {
      match trouble {
        :hold_turns(is_held) => Hold.is_set = is_held
        :fill_disk(is_full) => set_disk_fault(if is_full { :full } else { :ok }, optional: true)
        :move_clock(days, to) => set_clock("{today().plus_days(days) else panic("2027")}T{to.time}")
        :next_day(to) => set_clock("{today().plus_days(1) else panic("2027")}T{to.time}")
        :restart => {
          set_disk_fault(:ok)
          start([])
        }
      }

      expect_true_health()
      wait(5s)
      expect_true_health()
    }
  })
}

test "whatever stops the nights, their health check says so" (troubles: Troubles)
    with scenarios, Referee = QuickDays {} {
  set_time_limit(5m)
  check_health_through(troubles)
}

test "the hour after midnight doesn't excuse an older night that's unfinished"
    with scenarios, Referee = QuickDays {} {
  check_health_through([:hold_turns(true), :next_day(:late), :next_day(:midnight)])
}
