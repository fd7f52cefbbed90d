// What a player is told about one workday under their rules.
import json { Json }
import ./clock { WallTime }
import ./day
import ./rulebook { Rulebook }
import ./story { Story }
import ./tower { Floor }
import ./trip { Trip }
import ./waits { Waits }
import ./workday { RepairRecord, Workday }

pub data Report is Json {
  repair: RepairRecord,
  waits: Waits,
  unluckiest: Story,
  by_hour: List<HourWaits>,
  by_floor: List<FloorWaits>,
}

// These go by when and where each passenger began to wait.
pub data HourWaits { from: WallTime, waits: Waits }
pub data FloorWaits { floor: Floor, waits: Waits }

pub fn make(rulebook: Rulebook, workday: Workday) -> Report {
  require not workday.passengers.is_empty()

  claim result.waits.passengers == workday.passengers.size
  claim result.waits.delivered + result.waits.riding + result.waits.waiting
    == workday.passengers.size

  // The figures come from playing these rules on this workday, and leave out none of its trips.
  spec played = day.play(rulebook, workday).trips
  claim result.waits == waits.of(played)
  claim result.waits.penalty == played.sum(trip => trip.wait() * trip.wait())
  claim every trip in played { trip.wait() <= result.unluckiest.wait }
  claim result.unluckiest.wait == result.waits.longest_wait
  claim shows_every_floor(result.by_floor, played)

  trips = day.play(rulebook, workday).trips
  Report {
    repair: workday.repair.record(),
    waits: waits.of(trips),
    unluckiest: story.tell(unluckiest(trips), rulebook, workday),
    by_hour: by_hour(trips),
    by_floor: by_floor(trips),
  }
}

// A tie goes to whoever came first.
pub fn unluckiest(trips: [Trip]) -> Trip {
  claim trips.has(result) and every trip in trips { trip.wait() <= result.wait() }

  trips.min_by(trip => (-trip.wait(), trip.passenger.arrives)) else panic("a day has passengers")
}

pub fn by_hour(trips: [Trip]) -> List<HourWaits> {
  var hours = List<HourWaits>()
  for second in clock.opening..clock.closing by clock.hour {
    part = trips.filter(trip => second <= trip.passenger.arrives < second + clock.hour)
    if not part.is_empty() {
      hours.push(HourWaits { from: WallTime { second }, waits: waits.of(part) })
    }
  }

  hours
}

// Each floor that anyone waited on has a row, with the figures for all who waited there.
spec fn shows_every_floor(rows: [FloorWaits], trips: [Trip]) -> Bool {
  every trip in trips {
    any row in rows { row.floor == trip.passenger.from }
  }
    and every row in rows {
      there = trips.filter(trip => trip.passenger.from == row.floor)
      row.waits.passengers == there.size
        and row.waits.waiting == there.count(trip => trip.fate is :waiting)
        and row.waits.penalty == there.sum(trip => trip.wait() * trip.wait())
    }
}

pub fn by_floor(trips: [Trip]) -> List<FloorWaits> {
  claim shows_every_floor(result, trips)

  var floors = List<FloorWaits>()
  for floor in 0..tower.floor_count {
    invariant every trip in trips {
      trip.passenger.from >= floor or any row in floors { row.floor == trip.passenger.from }
    }

    part = trips.filter(trip => trip.passenger.from == floor)
    if not part.is_empty() { floors.push(FloorWaits { floor, waits: waits.of(part) }) }
  }

  floors
}
