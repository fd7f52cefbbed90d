// What waiting costs a player. Lower is better.
import ./clock { Span }
import ./trip { Trip }

pub type Seconds = Decimal(1)

fn cost(wait: Span) -> Int { wait * wait }

// Every trip counts, whether or not a car ever came.
pub fn penalty(trips: [Trip]) -> Int {
  claim result == trips.sum(trip => trip.wait() * trip.wait())

  trips.sum(trip => cost(trip.wait()))
}

// Making the longer of two waits longer, to spare the shorter as much, always costs more.
pub proof fn long_waits_cost_most(longer: Span, shorter: Span, worse: Span, better: Span) {
  require shorter <= longer < worse and worse + better == longer + shorter

  claim cost(worse) + cost(better) > cost(longer) + cost(shorter)
}

// One wait costs more than the same time spread over several people, however it's spread.
pub proof fn spreading_costs_less(whole: Span, shares: [Span]) {
  require shares.sum() == whole and whole > 0 and every share in shares { share < whole }

  claim shares.sum(share => cost(share)) < cost(whole)

  costs_at_most(shares, whole - 1)
}

proof fn costs_at_most(shares: [Span], longest: Int) {
  require every share in shares { share <= longest }

  claim shares.sum(share => cost(share)) <= longest * shares.sum()

  if shares.last() is some(last) { costs_at_most(shares[..shares.size - 1], longest) }
}

// Leaving someone in the hall never costs less than picking them up, however late.
pub proof fn ignoring_never_pays(ignored: Trip, served: Trip) {
  require ignored.passenger == served.passenger and ignored.fate is :waiting

  claim cost(ignored.wait()) >= cost(served.wait())
}

// Returns the wait that would give this penalty if every passenger had it, to the nearest tenth.
pub fn in_seconds(total_penalty: Int, passengers: Int) -> Seconds {
  require total_penalty >= 0 and passengers > 0

  // The true root is within a twentieth of a second of the result.
  spec tenths = result.units
  claim tenths == 0 or (2 * tenths - 1).power(2) * passengers <= 400 * total_penalty
  claim 400 * total_penalty < (2 * tenths + 1).power(2) * passengers

  twentieths = (400 * total_penalty / passengers).isqrt()
  Seconds.units((twentieths + 1) / 2)
}

expect in_seconds(3 * 20 * 20, 3) == 20.0
expect in_seconds(60 * 60, 3) == 34.6
expect in_seconds(3, 2) == 1.2
expect in_seconds(5, 3) == 1.3

// Returns a penalty's place among all of them, from 1. Equal penalties share a place.
pub fn rank(mine: Int, all: [Int]) -> Int {
  claim (result == 1) == every other in all { mine <= other }

  1 + all.count(other => other < mine)
}

pub proof fn lower_penalty_ranks_higher(lower: Int, higher: Int, all: [Int]) {
  require lower < higher and all.has(lower)

  claim rank(lower, all) < rank(higher, all)
}

expect [7, 5, 9, 7].map(mine => rank(mine, [7, 5, 9, 7])) == [2, 1, 4, 2]
