// The league table, which compares every player over the same nights.
import json { Json }
import ./score { Seconds }

// How many of the latest finished nights count.
pub const nights_counted = 7

pub data Player { id: Text, name: Text }

// One finished night's penalties.
pub data Penalties { passengers: Int, house: Int, players: Map<Player, Int> }

pub data Standing is Json {
  rank: Int,
  name: Text,
  nights_played: Int,
  penalty: Int,
  score: Seconds,
}

// On a night that a player missed, the house rules stand in for theirs.
fn total(player: Player, nights: [Penalties]) -> Int {
  claim result == charged(player, nights)

  nights.sum(night => night.players.get(player) else night.house)
}

// Lists everyone who played on any of these nights, best first.
pub fn of(nights: [Penalties]) -> List<Standing> {
  spec players = everyone_in(nights)

  // There's one row for each player.
  claim result.size == players.size
  claim every player in players {
    any row in result { is_true_of(row, player, nights) }
  }

  claim every row in result {
    any player in players { is_true_of(row, player, nights) }
  }

  claim every i in 1..result.size { result[i - 1].penalty <= result[i].penalty }
  claim every row in result {
    row.rank == 1 + result.count(other => other.penalty < row.penalty)
  }

  everyone = everyone_in(nights)
  totals = everyone.map(player => total(player, nights))
  var rows = everyone.map(player => row_of(player, nights, totals))
  prove every i, player in everyone {
    is_true_of(rows[i], player, nights) and rows[i].penalty == totals[i]
  }

  prove every row in rows {
    row.rank == 1 + rows.count(other => other.penalty < row.penalty)
  }

  rows.sort_by(row => (row.penalty, row.name[..]))
  rows
}

fn row_of(player: Player, nights: [Penalties], totals: [Int]) -> Standing {
  claim is_true_of(result, player, nights)
  claim result.rank == 1 + totals.count(other => other < result.penalty)

  penalty = total(player, nights)
  Standing {
    rank: score.rank(penalty, totals),
    name: player.name,
    nights_played: nights.count(night => night.players.has(player)),
    penalty,
    score: score.in_seconds(penalty, nights.sum(night => night.passengers)),
  }
}

spec fn is_true_of(row: Standing, player: Player, nights: [Penalties]) -> Bool {
  row.name == player.name
    and row.nights_played == nights.count(night => night.players.has(player))
    and row.penalty == charged(player, nights)
}

// A player is charged for every night: their own penalty if they played, and else the house's.
spec fn charged(player: Player, nights: [Penalties]) -> Int {
  nights.sum(night => if night.players.has(player) { night.players[player] } else { night.house })
}

fn everyone_in(nights: [Penalties]) -> List<Player> {
  claim every player: Player {
    result.has(player) == any night in nights { night.players.has(player) }
  }

  claim every j in 0..result.size {
    every i in 0..j { result[i] != result[j] }
  }

  var everyone = Set<Player>()
  for done, night in nights {
    invariant every player: Player {
      everyone.has(player) == any earlier in nights[..done] { earlier.players.has(player) }
    }

    everyone.extend(night.players.keys())
  }

  everyone.keys()
}

// Returns none if there are no nights.
pub fn house_score(nights: [Penalties]) -> Seconds? {
  if nights.is_empty() { return none }
  score.in_seconds(nights.sum(night => night.house), nights.sum(night => night.passengers))
}

// Leaving and joining again, under any name, never gives a better rank than staying would have.
// `stayed` and `rejoined` are the nights that count, one way and the other.
pub proof fn rejoining_never_pays(
  stayed: [Penalties],
  rejoined: [Penalties],
  me: Player,
  new_me: Player,
) {
  require rejoined.size == stayed.size
  require every i in 0..stayed.size { differs_by_rejoining(stayed[i], rejoined[i], me, new_me) }

  claim every kept in of(stayed) {
    every fresh in of(rejoined) {
      if is_true_of(kept, me, stayed) and is_true_of(fresh, new_me, rejoined) {
        fresh.rank >= kept.rank
      }
    }
  }
}

// With the same rules, my new account either missed this night or fared as my old one would have.
// Nobody else's result is affected. My old rows may or may not have been erased yet.
spec fn differs_by_rejoining(
  stayed: Penalties,
  rejoined: Penalties,
  me: Player,
  new_me: Player,
) -> Bool {
  rejoined.house == stayed.house
    and not stayed.players.has(new_me)
    and (not rejoined.players.has(new_me) or rejoined.players.get(new_me) == stayed.players.get(me))
    and every other: Player {
      other == me or other == new_me or rejoined.players.get(other) == stayed.players.get(other)
    }
}
