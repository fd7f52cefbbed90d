import ./passenger { Passenger }
import ./rulebook { house, Pick, Posting }
import ./rushes { Group, rush }
import ./samples { all_day, read_rules, rush_hours_json }

fn rush_hours() -> Rulebook { json.decode<Rulebook>(rush_hours_json) }

fn outcome_on(number: u32, workday: Workday, rulebook: Rulebook, against: Rulebook) -> Outcome {
  play(rulebook, Trial { occasion: :practice(number), workday, against, against_rules: :given })
}

fn on_days(days: [u32], rulebook: Rulebook, against: Rulebook) -> Comparison {
  of(rulebook, days.map(number => outcome_on(number, workday.draw(number), rulebook, against)))
}

fn penalties(compared: Comparison) -> List<(Int, Int)> {
  compared.workdays.map(row => (row.rulebook.penalty, row.against.penalty))
}

test "Rush hours beats the house rules on three days" {
  compared = on_days([3, 1, 2], rush_hours(), house)
  expect compared.workdays.map(row => row.day) == [3, 1, 2]
  expect penalties(compared)
    == [(1_254_676, 1_690_946), (1_418_323, 1_817_075), (1_228_865, 1_547_548)]
  expect (compared.won, compared.lost, compared.tied) == (3, 0, 0)

  (total, hour, floor) = (compared.total, compared.by_hour[3], compared.by_floor[0])
  expect total.rulebook is Waits { passengers: 8602, penalty: 3_901_864, median_wait: 7, .. }
  expect total.against is Waits { passengers: 8602, penalty: 5_055_569, median_wait: 13, .. }
  expect total.rulebook.score == 21.3 and total.against.score == 24.2
  expect "{hour.from}" == "10:00:00" and hour.rulebook.passengers == 920
  expect hour.rulebook.score == 19.9 and hour.against.score == 18.6
  expect floor.floor == 0 and floor.rulebook.passengers == 2611
  expect floor.rulebook.score == 11.7 and floor.against.score == 20.2
  expect compared.cars_sent == [[1208, 6], [3502, 18], [1656, 540]]

  told = compared.unluckiest.story
  expect compared.unluckiest.day == 3 and told.name == "Yusuf Adeyemi" and told.wait == 165
  expect told == report.make(rush_hours(), workday.draw(3)).unluckiest
}

fn spread_out() -> Rulebook {
  var spread = house
  for car, floor in [0, 5, 8, 13] { spread.periods[0].cars[car].parking = floor }
  spread
}

test "the house rules with their cars spread out beat Rush hours on the first ten days" {
  compared = on_days([1, 2, 3, 4, 5, 6, 7, 8, 9, 10], spread_out(), rush_hours())
  (first, total) = (compared.workdays[0], compared.total)
  expect penalties(compared)[0] == (1_381_202, 1_418_323)
  expect first.rulebook.score == 21.7 and first.against.score == 22.0
  expect (compared.won, compared.lost, compared.tied) == (10, 0, 0)
  expect total.rulebook.passengers == 29_164
  expect total.rulebook is Waits { penalty: 14_675_630, wait_95th_percentile: 49, .. }
  expect total.against is Waits { penalty: 16_162_271, wait_95th_percentile: 53, .. }
  expect total.rulebook.score == 22.4 and total.against.score == 23.5
  expect compared.unluckiest.day == 9 and compared.unluckiest.story.wait == 177
}

test "they lose on days 13 to 15, and by penalty on a day when the scores are level" {
  compared = on_days([12, 13, 14, 15, 18], spread_out(), rush_hours())
  expect penalties(compared).map(((tried, against)) => tried > against)
    == [false, true, true, true, true]
  expect (compared.won, compared.lost, compared.tied) == (1, 4, 0)
  expect compared.workdays[4].rulebook.score == compared.workdays[4].against.score
}

test "a rule that's never reached sends no cars, and one that takes calls over does" {
  nearest = all_day(read_rules(`{"pick":"nearest"}`))
  unused = on_days([1], all_day(read_rules(`{"pick":"nearest"},{"pick":"emptiest"}`)), nearest)
  expect penalties(unused) == [(8_234_150, 8_234_150)] and unused.cars_sent == [[1734, 0]]
  expect (unused.won, unused.lost, unused.tied) == (0, 0, 1)

  rescue = all_day(
    read_rules(`{"calls":{"lit_for_at_least":30},"pick":"fewest_stops"},{"pick":"nearest"}`)
  )
  rescued = on_days([1], rescue, nearest)
  expect penalties(rescued) == [(3_944_686, 8_234_150)] and rescued.cars_sent == [[687, 1800]]
  expect rescued.won == 1
}

test "a total's median is of everyone, even if nobody is picked up" {
  compared = on_days([1, 2], all_day([]), house)
  total = compared.total.rulebook
  expect compared.lost == 2 and compared.cars_sent == [[]]
  expect total is Waits { passengers: 5750, waiting: 5750, penalty: 4_711_362_486_734, .. }
  expect total.median_wait == 26_585
  expect compared.workdays.map(row => row.rulebook.median_wait) == [26_495, 26_705]
}

test "of two equally long waits, the story is from the workday that's listed first" {
  days_and_floors = [(9, 3), (5, 12), (2, 12), (7, 12)]
  outcomes = days_and_floors.map(((number, from)) => {
    today = rush([Group { after: u8(number), size: 0, from, to: 0 }])
    outcome_on(u32(number), today, house, house)
  })

  compared = of(house, outcomes)
  expect compared.workdays.map(row => row.rulebook.longest_wait) == [9, 27, 27, 27]
  expect compared.unluckiest.day == 5
}

fn waits_where(trips: [Trip], is_counted: fn(Passenger) -> Bool) -> Waits {
  waits.of(trips.filter(trip => is_counted(trip.passenger)))
}

test "each hour and floor has both sides' waits, for everyone who began to wait there" (
  pick: Pick,
  cars: [Posting; 4],
  days: [u32; 2],
) {
  tried = all_day(read_rules(`{"pick":"PICK"}`.replace("PICK", pick.name)), cars)
  compared = on_days(days, tried, house)
  trips = days.flat_map(number => day.play(tried, workday.draw(number)).trips)
  against = days.flat_map(number => day.play(house, workday.draw(number)).trips)

  expect compared.by_hour.map(row => Int(row.from.second))
    == Set.of(trips.map(trip => trip.passenger.arrives / 3600 * 3600)).keys().sorted()
  for row in compared.by_hour {
    expect row.rulebook == waits_where(trips, who => who.arrives / 3600 == row.from.second / 3600)
    expect row.against == waits_where(against, who => who.arrives / 3600 == row.from.second / 3600)
  }

  expect compared.by_floor.map(row => row.floor)
    == Set.of(trips.map(trip => trip.passenger.from)).keys().sorted()
  for row in compared.by_floor {
    expect row.rulebook == waits_where(trips, who => who.from == row.floor)
    expect row.against == waits_where(against, who => who.from == row.floor)
  }
}
