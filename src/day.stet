// Plays a workday under one rulebook.
import ./building { Building }
import ./clock
import ./dispatch { Dispatcher }
import ./passenger { Passenger }
import ./rulebook { Rulebook }
import ./sensors
import ./trip { Trip }
import ./workday { Workday }

pub type Day { pub readonly building: Building, pub readonly dispatcher: Dispatcher }

pub fn Day.new(take workday: Workday) -> Day {
  Day { building: Building(workday), dispatcher: Dispatcher() }
}

// Plays one second.
pub fn Day.step(edit self, rulebook: Rulebook) {
  claim @building.workday == old @building.workday

  commands = @dispatcher.decide(rulebook, sensors.read(@building))
  @building.tick(commands)
}

// Returns what became of each passenger.
pub fn play(rulebook: Rulebook, workday: Workday) -> List<Trip> {
  claim every who: Passenger {
    result.count(trip => trip.passenger == who)
      == workday.passengers.count(passenger => passenger == who)
  }

  var day = Day(workday)
  while day.building.now < clock.closing { day.step(rulebook) }
  day.building.trips()
}
