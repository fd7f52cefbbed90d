// The waiting times of a day's passengers, or of some of them.
import json { Json }
import ./score { Seconds }
import ./trip { Trip }

// Times are in seconds.
pub data Waits is Json {
  passengers: Int,
  delivered: Int,
  riding: Int,
  waiting: Int,
  mean_wait: Seconds,
  median_wait: Int,
  wait_95th_percentile: Int,
  longest_wait: Int,
  mean_ride: Seconds,
  penalty: Int,
  score: Seconds,
}

pub fn of(trips: [Trip]) -> Waits {
  require not trips.is_empty()

  claim result.passengers == trips.size
  claim result.delivered + result.riding + result.waiting == result.passengers
  claim result.waiting == trips.count(trip => trip.fate is :waiting)
  claim result.riding == trips.count(trip => trip.fate is :riding(_))
  claim every trip in trips { trip.wait() <= result.longest_wait }
  claim any trip in trips { trip.wait() == result.longest_wait }
  claim result.score == score.in_seconds(result.penalty, trips.size)
  claim result.penalty == trips.sum(trip => trip.wait() * trip.wait())

  // The mean ride is that of those who stepped into a car, to the nearest tenth.
  spec rides = trips.filter(trip => trip.fate is not :waiting).map(trip => Int(trip.ride()))
  spec tenths = result.mean_ride.units
  claim if rides.is_empty() {
    tenths == 0
  } else {
    (2 * tenths - 1) * rides.size <= 20 * rides.sum() < (2 * tenths + 1) * rides.size
  }

  waits: List<Int> = trips.map(trip => Int(trip.wait())).sorted()
  rode = trips.filter(trip => trip.fate is not :waiting)
  penalty = score.penalty(trips)
  Waits {
    passengers: trips.size,
    delivered: trips.count(trip => trip.fate is :delivered(_, _)),
    riding: trips.count(trip => trip.fate is :riding(_)),
    waiting: trips.count(trip => trip.fate is :waiting),
    mean_wait: mean(waits),
    median_wait: percentile(waits, 50),
    wait_95th_percentile: percentile(waits, 95),
    longest_wait: percentile(waits, 100),
    mean_ride: if rode.is_empty() { 0.0 } else { mean(rode.map(trip => Int(trip.ride()))) },
    penalty,
    score: score.in_seconds(penalty, trips.size),
  }
}

// Two days on which the same people rode have the same mean ride, whoever else was left waiting.
pub proof fn stranding_changes_no_mean_ride(trips: [Trip], others: [Trip]) {
  require not trips.is_empty() and not others.is_empty()
  require trips.filter(trip => trip.fate is not :waiting)
    == others.filter(trip => trip.fate is not :waiting)

  claim of(trips).mean_ride == of(others).mean_ride
}

fn mean(seconds: [Int]) -> Seconds {
  Seconds.units(10 * seconds.sum()).div(seconds.size, :half_up)
}

// Returns the least value that this share of them don't exceed.
fn percentile(sorted: [Int], percent: Int) -> Int {
  sorted[(sorted.size * percent).ceil_div(100) - 1]
}
