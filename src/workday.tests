fn arrivals_in_hour(workday: Workday, from: Int) -> Int {
  workday.passengers.count(passenger => from * hour <= passenger.arrives < (from + 1) * hour)
}

test "a seed always gives the same day, and another seed a different one" {
  expect draw(1) == draw(1) and draw(1) != draw(2)
}

test "everyone comes in by the lobby, sets off from where they last went, and goes home" {
  var whereabouts = Map<Int, Floor>()
  workday = draw(each(0, 1, 2, 3, u64.max_value()))
  for passenger in workday.passengers {
    expect passenger.from == (whereabouts.get(passenger.person) else tower.lobby)
    whereabouts[passenger.person] = passenger.to
  }

  expect whereabouts.size >= 14 * 35 and whereabouts.all((_, floor) => floor == tower.lobby)
}

test "every day has its rushes, and a repair of one to two hours" (seed: u64) {
  workday = draw(seed)
  expect workday.passengers.map(passenger => passenger.arrives).is_sorted()
  for rush in [8, 12, 17] {
    expect arrivals_in_hour(workday, rush) > arrivals_in_hour(workday, 14)
  }

  expect hour <= workday.repair.until - workday.repair.from <= 2 * hour
  expect 9 * hour <= workday.repair.from <= 16 * hour
}
