fn night(house: Int, players: [(Str, Int)]) -> Penalties {
  Penalties {
    passengers: 2,
    house,
    players: Map.of(players, ((name, penalty)) => (Player { id: name, name }, penalty)),
  }
}

fn lines(nights: [Penalties]) -> List<Text> {
  of(nights).map(row => "{row.rank} {row.name} {row.nights_played} {row.penalty} {row.score}")
}

test "an empty league has an empty table" {
  expect of([]).is_empty() and house_score([]) is none
  expect of([night(50, [])]).is_empty() and house_score([night(50, [])]) == 5.0
}

test "penalties add up over the nights, and a tie shares a rank" {
  nights = [
    night(9, [("cy", 30), ("bo", 50), ("ann", 1)]),
    night(9, [("cy", 70), ("bo", 50), ("ann", 399)]),
  ]
  expect lines(nights) == ["1 bo 2 100 5.0", "1 cy 2 100 5.0", "3 ann 2 400 10.0"]
}

test "missing the hard night doesn't help a newcomer" {
  nights = [night(1000, [("ann", 380)]), night(30, [("ann", 20), ("bo", 10)])]
  expect lines(nights) == ["1 ann 2 400 10.0", "2 bo 1 1010 15.9"]
}
