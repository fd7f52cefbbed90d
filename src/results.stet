// The routes that show how the nights went.
import error
import json { Json }
import time { Date }
import server/http { Anyone, Request, SignedIn }
import server/verbs { Verbs }
import ./access
import ./report { RepairNotice, Report }
import ./rulebook { Rulebook }
import ./score { Seconds }
import ./standings { Penalties, Player, Standing }
import ./state { database, Night, State }
import ./waits { Waits }

pub fn add_routes(edit router: http.Router<Text>) {
  router.read("GET /nights", list_nights)
  router.read("GET /nights/:date", show_night)
  router.read("GET /nights/:date/report", show_report)
  router.read("GET /standings", show_standings)
}

data NightSummary is Json {
  date: Date,
  is_finished: Bool,
  players: Int,
  repair: RepairNotice,
  house: Waits,
}

fn summarize(state: State, date: Date, night: Night) -> NightSummary {
  NightSummary {
    date,
    is_finished: state.is_finished(date),
    players: state.entries.count_under(date),
    repair: night.repair,
    house: night.house,
  }
}

type PageSize = Int where 1 <= it <= 200
data Wanted is http.Query { from: Text = "", limit: PageSize = 30 }

data NightList { nights: List<NightSummary>, next: Text? }
NightList is Json { writes_null = true }

fn list_nights(_: Anyone, request: Request, wanted: Wanted) -> NightList {
  database.read(request, state => {
    newest_first = state.nights.all().reversed()
    page =
      newest_first.page(wanted.from, wanted.limit, (date, night) => summarize(state, date, night))
    NightList { nights: page.items, next: page.next }
  })
}

data Placing { rank: Int, name: Text, waits: Waits }
data NightResults is Json { night: NightSummary, results: List<Placing> }

fn show_night(_: Anyone, request: Request, date: Date) -> NightResults {
  database.read(request, state => night_results(state, date))
}

// There are no results until the night has finished, since a rank could still change.
fn night_results(state: State, date: Date) -> NightResults {
  night = summarize(state, date, error.found(state.nights.get(date)))
  NightResults { night, results: if night.is_finished { placings(state, date) } else { [] } }
}

fn placings(state: State, date: Date) -> List<Placing> {
  entries = state.entries.all().under(date).values()
  penalties = entries.map(entry => entry.played_waits().penalty)
  placed = entries.map(entry => {
    waits = entry.played_waits()
    Placing { rank: score.rank(waits.penalty, penalties), name: entry.name, waits }
  })

  placed.sorted_by(placing => (placing.rank, placing.name[..]))
}

data NightReport is Json { date: Date, report: Report, rulebook: Rulebook }

fn show_report(caller: SignedIn<Text>, request: Request, date: Date) -> NightReport {
  database.read(request, state => {
    if error.found(state.entries.get((date, caller.id))).waits is none {
      fail error.conflict("your rules are still being played", code: "not_played_yet")
    }

    (report, rulebook) =
      access.own_report(state, caller, date) else panic("a report is saved with its result")
    NightReport { date, report, rulebook }
  })
}

data LeagueTable { nights: List<Date>, house_score: Seconds?, standings: List<Standing> }
LeagueTable is Json { writes_null = true }

fn show_standings(_: Anyone, request: Request) -> LeagueTable {
  database.read(request, state => league_table(state))
}

fn league_table(state: State) -> LeagueTable {
  var dates = List<Date>(), nights = List<Penalties>()
  for row in state.nights.all().reversed() {
    if dates.size == standings.nights_counted { break }
    if not state.is_finished(row.key()) { continue }
    dates.push(row.key())
    nights.push(penalties_on(state, row.key(), row.value()))
  }

  LeagueTable {
    nights: dates,
    house_score: standings.house_score(nights),
    standings: standings.of(nights),
  }
}

fn penalties_on(state: State, date: Date, night: Night) -> Penalties {
  players = Map.of(state.entries.all().under(date).to_list(), (((_, id), entry)) => {
    (Player { id, name: entry.name }, entry.played_waits().penalty)
  })

  Penalties { passengers: night.house.passengers, house: night.house.penalty, players }
}
