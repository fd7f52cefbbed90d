// Plays a workday under one rulebook.
import ./building { Building }
import ./clock
import ./dispatch { Dispatcher }
import ./passenger { Passenger }
import ./rulebook { Rulebook }
import ./sensors
import ./trip { Trip }
import ./workday { Workday }

pub type Day { pub readonly building: Building, pub readonly dispatcher: Dispatcher }

pub fn Day.new(take workday: Workday) -> Day {
  Day { building: Building(workday), dispatcher: Dispatcher() }
}

// Plays one second.
pub fn Day.step(edit self, rulebook: Rulebook) {
  claim @building.workday == old @building.workday
  claim before Dispatcher.decide(_, _, shown) { shown == sensors.read(old @building) }

  commands = @dispatcher.decide(rulebook, sensors.read(@building))
  @building.tick(commands)
}

// Returns what became of each passenger.
pub fn play(rulebook: Rulebook, workday: Workday) -> List<Trip> {
  claim result.size == workday.passengers.size
  claim every who: Passenger {
    result.count(trip => trip.passenger == who)
      == workday.passengers.count(passenger => passenger == who)
  }

  var day = Day(workday)
  while day.building.now < clock.closing { day.step(rulebook) }
  trips = day.building.trips()
  proof same_size(trips, workday.passengers)
  trips
}

proof fn same_size(trips: [Trip], passengers: [Passenger]) {
  require every who: Passenger {
    trips.count(trip => trip.passenger == who) == passengers.count(passenger => passenger == who)
  }

  claim trips.size == passengers.size

  spec travelers = trips.map(trip => trip.passenger)
  prove is_permutation(travelers, passengers)
}
