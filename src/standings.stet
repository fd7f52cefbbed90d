// The league table, which compares every player over the same nights.
import json { Json }
import time { Date }
import server/http { Anyone, Request }
import server/verbs { Verbs }
import ./score { Seconds }
import ./state { database, State }

pub fn add_routes(edit router: http.Router<Text>) { router.read("GET /standings", show_standings) }

// How many of the latest finished nights count.
const nights_counted = 7

pub data Player { id: Text, name: Text }

// One finished night's penalties.
pub data Penalties { passengers: Int, house: Int, players: Map<Player, Int> }

pub data Standing is Json {
  rank: Int,
  name: Text,
  nights_played: Int,
  penalty: Int,
  score: Seconds,
}

pub data LeagueTable { nights: List<Date>, house_score: Seconds?, standings: List<Standing> }
LeagueTable is Json { writes_null = true }

fn show_standings(_: Anyone, request: Request) -> LeagueTable {
  database.read(request, state => league_table(state))
}

pub fn league_table(state: State) -> LeagueTable {
  claim result.nights == counted_dates(state)
  claim result.standings == of(result.nights.map(date => penalties_on(state, date)))

  dates = counted_dates(state)
  nights = dates.map(date => penalties_on(state, date))
  LeagueTable { nights: dates, house_score: house_score(nights), standings: of(nights) }
}

// Returns the latest finished nights, newest first.
fn counted_dates(state: State) -> List<Date> {
  claim result.size <= nights_counted
  claim every i in 1..result.size { result[i - 1] > result[i] }
  claim every date in result {
    state.nights.row(date) is not none and state.is_finished(date)
  }

  // A finished night is left out only to make room for newer ones.
  claim every date: Date {
    if state.nights.row(date) is not none and state.is_finished(date) and not result.has(date) {
      result.size == nights_counted and every counted in result { counted > date }
    }
  }

  var dates = List<Date>()
  for row in state.nights.all().reversed() {
    invariant dates.size <= nights_counted
    invariant every i in 1..dates.size { dates[i - 1] > dates[i] }
    invariant every date: Date {
      if _rest.rows_left().has(date) {
        every counted in dates { counted > date }
      } else if state.nights.row(date) is not none and state.is_finished(date) {
        dates.has(date)
      } else {
        true
      }
    }

    if dates.size == nights_counted { break }
    if state.is_finished(row.key()) { dates.push(row.key()) }
  }

  dates
}

fn penalties_on(state: State, date: Date) -> Penalties {
  claim state.nights.row(date) is some(night)
    and result.house == night.house.penalty
    and result.passengers == night.house.passengers
  claim every id: Text {
    if state.entries.row((date, id)) is some(entry) {
      result.players.get(Player { id, name: entry.name }) == entry.waits?.penalty
    }
  }

  claim every player, _ in result.players {
    state.entries.row((date, player.id))?.name == player.name
  }

  night = state.nights.get(date) else panic("its date came from the table")
  entries = state.entries.all().under(date).to_list()
  prove every (key, entry) in entries { key.0 == date and state.entries.row(key) == entry }
  prove every id: Text {
    state.entries.row((date, id)) is none or entries.map(row => row.0).has((date, id))
  }

  prove every id: Text {
    state.entries.row((date, id)) is none or any (key, _) in entries { key == (date, id) }
  }

  players = Map.of(entries, (((_, id), entry)) => {
    (Player { id, name: entry.name }, entry.played_waits().penalty)
  })

  Penalties { passengers: night.house.passengers, house: night.house.penalty, players }
}

// What a player is ranked by.
data Tally { nights_played: Int, penalty: Int }

// On a night that a player missed, the house rules stand in for theirs.
fn tally_of(player: Player, nights: [Penalties]) -> Tally {
  claim result.nights_played == played(player, nights) and result.penalty == charged(player, nights)

  Tally {
    nights_played: nights.count(night => night.players.has(player)),
    penalty: nights.sum(night => night.players.get(player) else night.house),
  }
}

// Nights played come first, since leaving erases a player's bad nights, and someone who has come
// back looks just like a newcomer.
fn Tally.outranks(self, other: Tally) -> Bool {
  @nights_played > other.nights_played
    or (@nights_played == other.nights_played and @penalty < other.penalty)
}

// Lists everyone who played on any of these nights, best first.
pub fn of(nights: [Penalties]) -> List<Standing> {
  spec players = everyone_in(nights)

  // There's one row for each player.
  claim result.size == players.size
  claim every player in players {
    any row in result { is_true_of(row, player, nights) }
  }

  claim every row in result {
    any player in players { is_true_of(row, player, nights) }
  }

  // A rank is one more than the number of players ahead. Those who share one are listed by name.
  claim every row in result {
    row.rank == 1 + players.count(other => is_ahead_of(other, row, nights))
  }

  claim every i in 1..result.size {
    (result[i - 1].rank, result[i - 1].name[..]) <= (result[i].rank, result[i].name[..])
  }

  everyone = everyone_in(nights)
  tallies = everyone.map(player => tally_of(player, nights))
  var rows = everyone.map(player => row_of(player, nights, tallies))
  prove every i, player in everyone { is_true_of(rows[i], player, nights) }
  prove every row in rows {
    row.rank == 1 + everyone.count(other => is_ahead_of(other, row, nights))
  }

  rows.sort_by(row => (row.rank, row.name[..]))
  rows
}

fn row_of(player: Player, nights: [Penalties], tallies: [Tally]) -> Standing {
  claim is_true_of(result, player, nights)
  claim result.rank
    == 1 + tallies.count(other => other.outranks(Tally {
      nights_played: result.nights_played,
      penalty: result.penalty,
    }))

  mine = tally_of(player, nights)
  Standing {
    rank: 1 + tallies.count(other => other.outranks(mine)),
    name: player.name,
    nights_played: mine.nights_played,
    penalty: mine.penalty,
    score: score.in_seconds(mine.penalty, nights.sum(night => night.passengers)),
  }
}

spec fn is_true_of(row: Standing, player: Player, nights: [Penalties]) -> Bool {
  row.name == player.name
    and row.nights_played == played(player, nights)
    and row.penalty == charged(player, nights)
}

// Whoever played more nights is ahead, and after equally many, whoever has the lower penalty.
spec fn is_ahead_of(player: Player, row: Standing, nights: [Penalties]) -> Bool {
  if played(player, nights) == row.nights_played {
    charged(player, nights) < row.penalty
  } else {
    played(player, nights) > row.nights_played
  }
}

spec fn played(player: Player, nights: [Penalties]) -> Int {
  nights.count(night => night.players.has(player))
}

// A player is charged for every night: their own penalty if they played, and else the house's.
spec fn charged(player: Player, nights: [Penalties]) -> Int {
  nights.sum(night => if night.players.has(player) { night.players[player] } else { night.house })
}

fn everyone_in(nights: [Penalties]) -> List<Player> {
  claim every player: Player {
    result.has(player) == any night in nights { night.players.has(player) }
  }

  claim every j in 0..result.size {
    every i in 0..j { result[i] != result[j] }
  }

  var everyone = Set<Player>()
  for done, night in nights {
    invariant every player: Player {
      everyone.has(player) == any earlier in nights[..done] { earlier.players.has(player) }
    }

    everyone.extend(night.players.keys())
  }

  everyone.keys()
}

// Returns none if there are no nights.
fn house_score(nights: [Penalties]) -> Seconds? {
  if nights.is_empty() { return none }
  score.in_seconds(nights.sum(night => night.house), nights.sum(night => night.passengers))
}

// Leaving and joining again, under any name, never gives a better rank than staying would have.
// `stayed` and `rejoined` are the nights that count, one way and the other.
pub proof fn rejoining_never_pays(
  stayed: [Penalties],
  rejoined: [Penalties],
  me: Player,
  new_me: Player,
  old_row: Standing,
  new_row: Standing,
) {
  require rejoined.size == stayed.size
  require every i in 0..stayed.size { differs_by_rejoining(stayed[i], rejoined[i], me, new_me) }
  require of(stayed).has(old_row) and is_true_of(old_row, me, stayed)
  require of(rejoined).has(new_row) and is_true_of(new_row, new_me, rejoined)

  claim new_row.rank >= old_row.rank

  // Everyone who would have been ahead of me still is.
  ahead = everyone_in(stayed).filter(other => is_ahead_of(other, old_row, stayed))
  now_ahead = everyone_in(rejoined).filter(other => is_ahead_of(other, new_row, rejoined))
  prove every other in ahead { now_ahead.has(other) } by {
    tallies_after_rejoining(stayed, rejoined, me, new_me, other)
    prove other != me and other != new_me
    prove everyone_in(rejoined).has(other)
    prove is_ahead_of(other, new_row, rejoined)
  }

  pigeonhole(ahead, other => other, now_ahead)
}

proof fn tallies_after_rejoining(
  stayed: [Penalties],
  rejoined: [Penalties],
  me: Player,
  new_me: Player,
  other: Player,
) {
  require rejoined.size == stayed.size
  require every i in 0..stayed.size { differs_by_rejoining(stayed[i], rejoined[i], me, new_me) }

  // Either I've lost a night, or nothing has changed.
  claim played(new_me, rejoined) < played(me, stayed)
    or (played(new_me, rejoined) == played(me, stayed)
      and charged(new_me, rejoined) == charged(me, stayed))
  claim if other != me and other != new_me {
    played(other, rejoined) == played(other, stayed)
      and charged(other, rejoined) == charged(other, stayed)
  }

  if stayed.size > 0 {
    tallies_after_rejoining(
      stayed[..stayed.size - 1],
      rejoined[..stayed.size - 1],
      me,
      new_me,
      other,
    )
  }
}

// With the same rules, my new account either missed this night or fared as my old one would have.
// Nobody else's result is affected. My old rows may or may not have been erased yet.
spec fn differs_by_rejoining(
  stayed: Penalties,
  rejoined: Penalties,
  me: Player,
  new_me: Player,
) -> Bool {
  rejoined.house == stayed.house
    and not stayed.players.has(new_me)
    and (not rejoined.players.has(new_me) or rejoined.players.get(new_me) == stayed.players.get(me))
    and every other: Player {
      other == me or other == new_me or rejoined.players.get(other) == stayed.players.get(other)
    }
}
