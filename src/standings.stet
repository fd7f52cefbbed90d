// The league table, which compares every player over the same nights.
import json { Json }
import ./score { Seconds }

// How many of the latest finished nights count.
pub const nights_counted = 7

pub data Player { id: Text, name: Text }

// One finished night's penalties.
pub data Penalties { passengers: Int, house: Int, players: Map<Player, Int> }

pub data Standing is Json {
  rank: Int,
  name: Text,
  nights_played: Int,
  penalty: Int,
  score: Seconds,
}

// On a night that a player missed, the house rules stand in for theirs.
fn total(player: Player, nights: [Penalties]) -> Int {
  nights.sum(night => night.players.get(player) else night.house)
}

// Lists everyone who played on any of these nights, best first.
pub fn of(nights: [Penalties]) -> List<Standing> {
  claim every i in 1..result.size { result[i - 1].penalty <= result[i].penalty }

  var everyone = Set<Player>()
  for night in nights { everyone.extend(night.players.keys()) }

  passengers = nights.sum(night => night.passengers)
  totals = everyone.map(player => total(player, nights))
  var rows = everyone.map(player => {
    penalty = total(player, nights)
    Standing {
      rank: score.rank(penalty, totals),
      name: player.name,
      nights_played: nights.count(night => night.players.has(player)),
      penalty,
      score: score.in_seconds(penalty, passengers),
    }
  })

  rows.sort_by(row => (row.penalty, row.name[..]))
  rows
}

// Returns none if there are no nights.
pub fn house_score(nights: [Penalties]) -> Seconds? {
  if nights.is_empty() { return none }
  score.in_seconds(nights.sum(night => night.house), nights.sum(night => night.passengers))
}
