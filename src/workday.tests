fn arrivals_in_hour(workday: Workday, from: Int) -> Int {
  workday.passengers.count(passenger => from * hour <= passenger.arrives < (from + 1) * hour)
}

test "a seed always gives the same day, and another seed a different one" {
  expect draw(1) == draw(1) and draw(1) != draw(2)
}

test "everyone comes in by the lobby, sets off from where they last went, and goes home" {
  var whereabouts = Map<Int, Floor>()
  workday = draw(each(0, 1, 2, 3, u64.max_value()))
  for passenger in workday.passengers {
    expect passenger.from == (whereabouts.get(passenger.person) else tower.lobby)
    whereabouts[passenger.person] = passenger.to
  }

  expect whereabouts.size >= 14 * 35 and whereabouts.all((_, floor) => floor == tower.lobby)
}

test "every day has its rushes, and a repair of one to two hours" (seed: u64) {
  workday = draw(seed)
  expect workday.passengers.map(passenger => passenger.arrives).is_sorted()
  for rush in [8, 12, 17] {
    expect arrivals_in_hour(workday, rush) > arrivals_in_hour(workday, 14)
  }

  expect hour <= workday.repair.until - workday.repair.from <= 2 * hour
  expect 7 * hour + 30 * minute <= workday.repair.from <= 17 * hour + 30 * minute
}

// Sums up everything about these days but when their repairs start.
fn fingerprint(workdays: [Workday]) -> u64 {
  var hash: u64 = 0
  for workday in workdays {
    (trips, repair) = (workday.passengers, workday.repair)
    figures = trips.flat_map(trip => [Int(trip.person), trip.arrives, trip.from, trip.to])
    for figure in figures + [repair.car, repair.until - repair.from] {
      hash = hash *% 1_000_003 +% u64(figure)
    }
  }

  hash
}

fn first_days(count: Size) -> List<Workday> { List.filled_by(count, index => draw(u64(index + 1))) }

// Players know these days by their numbers, and a stored night is drawn again from its seed.
test "a seed keeps its passengers, the car that's repaired and the length of the repair" {
  days = first_days(300)
  expect days[..3].map(day => day.passengers.size) == [2924, 2826, 2852]
  expect days[..3].map(day => (day.repair.car, (day.repair.until - day.repair.from) / minute))
    == [(1, 75), (3, 115), (2, 75)]
  expect days[..10].sum(day => day.passengers.size) == 29_164
  expect fingerprint(days) == 6_552_346_579_008_031_086
}

fn first_repairs(count: Size) -> List<Repair> {
  List.filled_by(count, index => draw(u64(index + 1)).repair)
}

test "repairs fall in the morning and evening rushes" {
  repairs = first_repairs(300)
  for peak in [8 * hour + 35 * minute, 17 * hour + 40 * minute] {
    expect repairs.count(repair => repair.takes_out(repair.car, peak)) >= 10
  }
}

test "repairs start evenly on the five-minute marks from 07:30 to 17:30, and at no other time" {
  repairs = first_repairs(3000)
  expect repairs.all(repair => 60 * minute <= repair.until - repair.from <= 120 * minute)

  var starts = Map<Int, Int>()
  for repair in repairs { starts.increment(repair.from) }
  expect starts.keys().sorted() == List.filled_by(121, mark => (450 + 5 * mark) * minute)

  // Pearson's statistic. For 121 equally likely marks, it's over 174 once in a thousand.
  expected = 3000.0 / 121.0
  expect starts.values().sum(count => (F64(count) - expected).powi(2) / expected) < 174.0
}
