// The routes that list the nights, and show how one of them went.
import error
import json { Json }
import time { Date }
import server/http { Anyone, Request, SignedIn }
import server/verbs { Verbs }
import ./access
import ./query
import ./report { Report }
import ./rulebook { Rulebook }
import ./score
import ./state { database, Entry, Night, State }
import ./waits { Waits }
import ./workday { RepairRecord }

pub fn add_routes(edit router: http.Router<Text>) {
  router.read("GET /nights", list_nights)
  router.read("GET /nights/:date", show_night)
  router.read("GET /nights/:date/report", show_report)
}

pub data NightSummary is Json {
  date: Date,
  is_finished: Bool,
  players: Int,
  repair: RepairRecord,
  house: Waits,
}

fn summarize(state: State, date: Date, night: Night) -> NightSummary {
  NightSummary {
    date,
    is_finished: state.is_finished(date),
    players: state.entries.count_under(date),
    repair: night.repair,
    house: night.house,
  }
}

pub type PageSize = Int where 1 <= it <= 200
pub data PageQuery is http.Query { from: Date? = none, limit: PageSize = 30 }

// `next` is the date of the first night on the next page.
pub data NightList { nights: List<NightSummary>, next: Date? }
NightList is Json { writes_null = true }

fn list_nights(_: Anyone, request: Request, page: PageQuery) -> NightList {
  query.refuse_unknown(request, ["from", "limit"])
  database.read(request, state => night_list(state, page))
}

pub fn night_list(state: State, page: PageQuery) -> NightList {
  in_range = if page.from is some(from) {
    state.nights.all().through(from)
  } else {
    state.nights.all()
  }

  rows = in_range.reversed().limit(page.limit + 1).to_list()
  NightList {
    nights: rows.first_items(page.limit).map(((date, night)) => summarize(state, date, night)),
    next: rows.get(page.limit)?.0,
  }
}

pub data Placing { rank: Int, name: Text, waits: Waits }
pub data NightResults is Json { night: NightSummary, results: List<Placing> }

fn show_night(_: Anyone, request: Request, date: Date) -> NightResults {
  database.read(request, state => night_results(state, date))
}

// There are no results until the night has finished, since a rank could still change.
pub fn night_results(state: State, date: Date) -> NightResults {
  claim if succeeds {
    result.results == if state.is_finished(date) { placings(state, date) } else { [] }
  }

  night = summarize(state, date, error.found(state.nights.get(date)))
  NightResults { night, results: if night.is_finished { placings(state, date) } else { [] } }
}

fn placings(state: State, date: Date) -> List<Placing> {
  claim result.size == state.entries.count_under(date)
  claim every id: Text {
    if state.entries.row((date, id)) is some(entry) {
      any row in result { row.name == entry.name and row.waits == entry.waits }
    }
  }

  // The rank is stated twice. This is what a reader can check from the page alone.
  claim every row in result {
    row.rank == 1 + result.count(other => other.waits.penalty < row.waits.penalty)
  }

  // This one counts the stored entries. So does the claim of `compare.rival_penalties`, and
  // together they show that a replay gets the rank that was published.
  spec stored = state.entries.all().under(date).values()
  claim every row in result {
    row.rank == 1 + stored.count(entry => has_lower_penalty(entry, row.waits.penalty))
  }

  claim every i in 1..result.size { result[i - 1].rank <= result[i].rank }

  entries = state.entries.all().under(date).values()
  penalties = entries.map(entry => entry.played_waits().penalty)
  placed = entries.map(entry => {
    waits = entry.played_waits()
    Placing { rank: score.rank(waits.penalty, penalties), name: entry.name, waits }
  })

  prove penalties == placed.map(row => row.waits.penalty)
  prove every row in placed {
    row.rank == 1 + placed.count(other => other.waits.penalty < row.waits.penalty)
  }

  placed.sorted_by(placing => (placing.rank, placing.name[..]))
}

pub spec fn has_lower_penalty(entry: Entry, penalty: Int) -> Bool {
  entry.waits is some(other) and other.penalty < penalty
}

pub data NightReport is Json { date: Date, report: Report, rulebook: Rulebook }

fn show_report(caller: SignedIn<Text>, request: Request, date: Date) -> NightReport {
  database.read(request, state => night_report(state, caller, date))
}

pub fn night_report(state: State, caller: SignedIn<Text>, date: Date) -> NightReport {
  if error.found(state.entries.get((date, caller.id))).waits is none {
    fail error.conflict("your rules are still being played", code: "not_played_yet")
  }

  (report, rulebook) =
    access.own_report(state, caller, date) else panic("a report is saved with its result")
  NightReport { date, report, rulebook }
}
