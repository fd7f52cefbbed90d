// The routes that list the nights, and show how one of them went.
import error
import json { Json }
import time { Date }
import server/http { Anyone, Request, SignedIn }
import server/verbs { Verbs }
import ./access
import ./query
import ./report { Report }
import ./rulebook { Rulebook }
import ./score
import ./state { database, Entry, Night, State }
import ./waits { Waits }
import ./workday { RepairRecord }

pub fn add_routes(edit router: http.Router<Text>) {
  router.read("GET /nights", list_nights)
  router.read("GET /nights/:date", show_night)
  router.read("GET /nights/:date/report", show_report)
}

pub data NightSummary is Json {
  date: Date,
  is_finished: Bool,
  players: Int,
  repair: RepairRecord,
  house: Waits,
}

fn summarize(state: State, date: Date, night: Night) -> NightSummary {
  NightSummary {
    date,
    is_finished: state.is_finished(date),
    players: state.entries.count_under(date),
    repair: night.repair,
    house: night.house,
  }
}

pub type PageSize = Int where 1 <= it <= 200
pub data Wanted is http.Query { from: Date? = none, limit: PageSize = 30 }

// `next` is the date of the first night on the next page.
pub data NightList { nights: List<NightSummary>, next: Date? }
NightList is Json { writes_null = true }

fn list_nights(_: Anyone, request: Request, wanted: Wanted) -> NightList {
  query.refuse_unknown(request, ["from", "limit"])
  database.read(request, state => night_list(state, wanted))
}

pub fn night_list(state: State, wanted: Wanted) -> NightList {
  in_range = if wanted.from is some(from) {
    state.nights.all().through(from)
  } else {
    state.nights.all()
  }

  rows = in_range.reversed().limit(wanted.limit + 1).to_list()
  NightList {
    nights: rows.first_items(wanted.limit).map(((date, night)) => summarize(state, date, night)),
    next: rows.get(wanted.limit)?.0,
  }
}

pub data Placing { rank: Int, name: Text, waits: Waits }
pub data NightResults is Json { night: NightSummary, results: List<Placing> }

fn show_night(_: Anyone, request: Request, date: Date) -> NightResults {
  database.read(request, state => night_results(state, date))
}

// There are no results until the night has finished, since a rank could still change.
pub fn night_results(state: State, date: Date) -> NightResults {
  claim if succeeds {
    result.results == if state.is_finished(date) { placings(state, date) } else { [] }
  }

  night = summarize(state, date, error.found(state.nights.get(date)))
  NightResults { night, results: if night.is_finished { placings(state, date) } else { [] } }
}

fn placings(state: State, date: Date) -> List<Placing> {
  claim result.size == state.entries.count_under(date)
  claim every id: Text {
    if state.entries.row((date, id)) is some(entry) {
      any row in result { row.name == entry.name and row.waits == entry.waits }
    }
  }

  claim every row in result {
    row.rank == 1 + result.count(other => other.waits.penalty < row.waits.penalty)
  }

  claim every row in result {
    row.rank
      == 1
        + state.entries.all().under(date).values().count(entry => beats(entry, row.waits.penalty))
  }

  claim every i in 1..result.size { result[i - 1].rank <= result[i].rank }

  entries = state.entries.all().under(date).values()
  penalties = entries.map(entry => entry.played_waits().penalty)
  placed = entries.map(entry => {
    waits = entry.played_waits()
    Placing { rank: score.rank(waits.penalty, penalties), name: entry.name, waits }
  })

  prove penalties == placed.map(row => row.waits.penalty)
  prove every row in placed {
    row.rank == 1 + placed.count(other => other.waits.penalty < row.waits.penalty)
  }

  placed.sorted_by(placing => (placing.rank, placing.name[..]))
}

spec fn beats(entry: Entry, penalty: Int) -> Bool {
  entry.waits is some(other) and other.penalty < penalty
}

// Returns the penalties of everyone but this player, on a night that has finished.
pub fn rival_penalties(state: State, player: Str, date: Date) -> List<Int> {
  // Among these, the player's own result takes the place that was published for it.
  claim if state.entries.row((date, player))?.waits is some(own) {
    score.rank(own.penalty, result)
      == 1 + state.entries.all().under(date).values().count(entry => beats(entry, own.penalty))
  }

  rows = state.entries.all().under(date).to_list()
  prove every (key, entry) in rows { key.0 == date and state.entries.row(key) == entry }
  prove if state.entries.all().under(date).values() returns entries {
    rows.map(row => row.1) == entries
  }

  others = rows.filter((((_, id), _)) => id != player)
  penalties = others.map(((_, entry)) => entry.played_waits().penalty)
  prove if state.entries.row((date, player))?.waits is some(own) {
    penalties.count(other => other < own.penalty) == others.count(row => beats(row.1, own.penalty))
  }

  prove if state.entries.row((date, player))?.waits is some(own) {
    others.count(row => beats(row.1, own.penalty))
      == rows.map(row => row.1).count(entry => beats(entry, own.penalty))
  }

  penalties
}

pub data NightReport is Json { date: Date, report: Report, rulebook: Rulebook }

fn show_report(caller: SignedIn<Text>, request: Request, date: Date) -> NightReport {
  database.read(request, state => night_report(state, caller, date))
}

pub fn night_report(state: State, caller: SignedIn<Text>, date: Date) -> NightReport {
  if error.found(state.entries.get((date, caller.id))).waits is none {
    fail error.conflict("your rules are still being played", code: "not_played_yet")
  }

  (report, rulebook) =
    access.own_report(state, caller, date) else panic("a report is saved with its result")
  NightReport { date, report, rulebook }
}
