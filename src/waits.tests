import ./clock
import ./passenger { Passenger }

const seven_pm = 19 * clock.hour
const someone = Passenger { person: 0, arrives: seven_pm, from: 0, to: 1 }

fn delivered_after(wait: Int) -> Trip {
  Trip { passenger: someone, fate: :delivered(seven_pm + wait, seven_pm + wait + 10) }
}

test "those who are still riding or waiting count in every wait, and only riders in the mean ride" {
  trips = [
    Trip { passenger: someone, fate: :waiting },
    delivered_after(20),
    Trip { passenger: someone, fate: :riding(seven_pm + 3595) },
    delivered_after(10),
  ]

  expect of(trips) == Waits {
    passengers: 4,
    delivered: 2,
    riding: 1,
    waiting: 1,
    mean_wait: 1806.3,
    median_wait: 20,
    wait_95th_percentile: 3600,
    longest_wait: 3600,
    mean_ride: 8.3,
    penalty: 100 + 400 + 12_924_025 + 12_960_000,
    score: 2543.8,
  }
}

test "the 95th percentile of a hundred waits is the 95th shortest" {
  expect of(List.filled_by(100, index => delivered_after(100 - index))).wait_95th_percentile == 95
}

test "one long wait is worse than a higher mean with none" {
  lopsided = of([delivered_after(1), delivered_after(1), delivered_after(58)])
  even = of([delivered_after(30), delivered_after(30), delivered_after(30)])
  expect lopsided.mean_wait < even.mean_wait and lopsided.penalty > even.penalty
}
