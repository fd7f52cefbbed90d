// The list of nights, and its pages.
import time { Date }
import server/scenarios { Reply, anonymous, day, move_clock, wait }
import ../referee { Referee }
import ./helpers { Typo, is_refusal_of, names_field, pass_night, with_server }
import ./quick_days { Hold, QuickDays, TurnHold }

with Hold = TurnHold {}

test "nights are listed newest first, in pages" with scenarios {
  with_server(() => {
    wait(10s)
    for _ in 0..3 { pass_night() }
    first = anonymous().get("/nights?limit=2")
    expect first.text_at("nights.0.date") == "2027-03-03" and first.int_at("nights.size") == 2
    rest = anonymous().get("/nights?limit=2&from={first.text_at("next")}")
    expect rest.text_at("nights.0.date") == "2027-03-01" and rest.json_at("next") == "null"
  })
}

test "a page has one limit, from 1 to 200" with scenarios {
  with_server(() => {
    expect anonymous().get("/nights?limit=200").status() == 200
    for query in ["limit=0", "limit=201", "limit=1&limit=2"] {
      expect names_field(anonymous().get("/nights?{query}"), "limit")
    }
  })
}

// There are nights on 2027-03-01, 03-02 and 03-04.
fn with_three_nights(scenario: fn()) {
  with_server(() => {
    wait(10s)
    for _ in 0..2 { pass_night() }
    move_clock(day * 2)
    wait(10s)
    scenario()
  })
}

fn dates_in(page: Reply) -> List<Text> {
  List.filled_by(page.int_at("nights.size"), index => page.text_at("nights.{index}.date"))
}

test "the list of nights starts from a date or a page's next, and from nothing else"
    with scenarios, Referee = QuickDays {} {
  with_three_nights(() => {
    all: List<Text> = ["2027-03-04", "2027-03-02", "2027-03-01"]
    expect dates_in(anonymous().get("/nights?from=2027-03-03")) == all[1..]
    expect dates_in(anonymous().get("/nights?from=2027-02-28")).is_empty()
    for from in ["2028-02-29", ""] {
      expect dates_in(anonymous().get("/nights?from={from}")) == all
    }

    first = anonymous().get("/nights?limit=1")
    next = first.text_at("next")
    second = anonymous().get("/nights?limit=1&from={next}")
    third = anonymous().get("/nights?limit=1&from={second.text_at("next")}")
    expect [first, second, third].flat_map(dates_in) == all and third.json_at("next") == "null"

    for from in ["zz", "2027-02-30", next[..next.size - 1]] {
      expect is_refusal_of(anonymous().get("/nights?from={from}"), "from")
    }

    expect is_refusal_of(anonymous().get("/nights?lmit=2"), "lmit")
  })
}

// Returns the dates on this page and on all those that follow it.
fn dates_from(from: Str, limit: Int) -> List<Text> {
  page = anonymous().get("/nights?limit={limit}&from={from.percent_encode()}")
  dates = dates_in(page)
  if page.json_at("next") == "null" {
    expect dates.size <= limit
    return dates
  }

  rest = dates_from(page.text_at("next"), limit)
  expect dates.size == limit and not rest.is_empty()
  dates + rest
}

test "any `from` gives just the nights on or before it, or is refused" (far: Date, typo: Typo)
    with scenarios, Referee = QuickDays {} {
  with_three_nights(() => {
    all: List<Text> = ["2027-03-04", "2027-03-02", "2027-03-01"]
    near = List.filled_by(6, index => "2027-03-0{index}")
    for from in near + ["{far}", typo.made_in("2027-03-02")] {
      if Date.parse(from) is not none {
        for limit in 1..=4 {
          expect dates_from(from, limit) == all.filter(date => date <= from)
        }
      } else if not from.is_empty() {
        expect is_refusal_of(anonymous().get("/nights?from={from.percent_encode()}"), "from")
      }
    }
  })
}
