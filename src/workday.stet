// A day's crowds and its repair, which are drawn from a seed before any rules are looked at.
import json { Json }
import random { Rng }
import ./clock { Second, WallTime, hour, minute }
import ./passenger { Passenger }
import ./tower { CarIndex, Floor }
import ./wording

pub data Workday { passengers: List<Passenger>, repair: Repair }
  where every i in 1..passengers.size { passengers[i - 1].arrives <= passengers[i].arrives }

// A repair as the building plays it.
pub data Repair { car: CarIndex, from: Second, until: Second }

pub fn Repair.takes_out(self, car: CarIndex, now: Second) -> Bool {
  car == @car and @from <= now < @until
}

// A repair as it's saved and published. A night's is more than a display, since its times are the
// ones that the night is played with.
pub data RepairRecord is Json { car: Text, from: WallTime, until: WallTime }

pub fn Repair.record(self) -> RepairRecord {
  RepairRecord {
    car: wording.car(@car),
    from: WallTime { second: @from },
    until: WallTime { second: @until },
  }
}

// One floor holds a big meeting each afternoon, and everyone leaves it at once.
data Meeting { floor: Floor, starts: Int, ends: Int }

// Where someone sets off for, and when.
data Errand { at: Int, to: Floor }

pub fn draw(seed: u64) -> Workday {
  claim 7 * hour + 30 * minute <= result.repair.from <= 17 * hour + 30 * minute
  claim result.repair.from % (5 * minute) == 0
  claim hour <= result.repair.until - result.repair.from <= 2 * hour

  // All four cars are back in time to take the last people home.
  claim result.repair.until <= clock.closing - 30 * minute

  var rng = random.new(seed), passengers = List<Passenger>(), person = 0
  starts = 14 * hour + 30 * minute * rng.between(1, 3)
  meeting = Meeting { floor: office_floor(edit rng), starts, ends: starts + 40 * minute }

  for desk in office_floors {
    for _ in 0..rng.between(fewest_per_floor, most_per_floor) {
      var from: Floor = tower.lobby
      for errand in errands(edit rng, desk, meeting) {
        if errand.to == from { continue }
        passengers.push(Passenger { person, arrives: errand.at, from, to: errand.to })
        from = errand.to
      }

      person += 1
    }
  }

  passengers.sort_by_int(passenger => passenger.arrives)
  Workday { passengers, repair: draw_repair(edit rng) }
}

const office_floors: List<Floor> = [1, 2, 3, 4, 5, 6, 7, 9, 10, 11, 12, 13, 14, 15]

// How many people work on each of those floors on one day.
const fewest_per_floor = 35
const most_per_floor = 65

pub const most_people = office_floors.size * most_per_floor

fn office_floor(edit rng: Rng) -> Floor { office_floors[rng.below(office_floors.size)] }

// Returns one person's day, in order.
fn errands(edit rng: Rng, desk: Floor, meeting: Meeting) -> List<Errand> {
  var day: List<Errand> = [
    Errand { at: around(edit rng, 8 * hour + 35 * minute, 70 * minute), to: desk },
  ]

  if rng.below(100) < 25 {
    at = rng.between(10 * hour, 10 * hour + 45 * minute)
    day.push(Errand { at, to: office_floor(edit rng) })
    day.push(Errand { at: at + rng.between(10 * minute, 35 * minute), to: desk })
  }

  if rng.below(100) < 75 {
    at = around(edit rng, 12 * hour + 30 * minute, hour)
    day.push(Errand { at, to: if rng.below(3) == 0 { tower.lobby } else { tower.cafeteria } })
    day.push(Errand { at: at + rng.between(25 * minute, 45 * minute), to: desk })
  }

  if rng.below(100) < 8 {
    day.push(Errand { at: meeting.starts - rng.below(10 * minute), to: meeting.floor })
    day.push(Errand { at: meeting.ends + rng.below(3 * minute), to: desk })
  }

  day.push(Errand { at: around(edit rng, 17 * hour + 40 * minute, 80 * minute), to: tower.lobby })
  day
}

// Returns a time within `spread` of the peak, and most likely near it.
fn around(edit rng: Rng, peak: Int, spread: Int) -> Int {
  peak + rng.below(spread) - rng.below(spread)
}

fn draw_repair(edit rng: Rng) -> Repair {
  from = 7 * hour + 30 * minute + 5 * minute * rng.between(0, 120)  // 07:30 to 17:30
  Repair { car: rng.below(tower.car_count), from, until: from + 5 * minute * rng.between(12, 24) }
}
