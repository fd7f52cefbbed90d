// Plays a workday under one rulebook.
import ./building { Building }
import ./clock
import ./dispatch { Dispatcher, RuleIndex }
import ./passenger { Passenger }
import ./rulebook { Rulebook }
import ./sensors
import ./trip { Sighting, Trip }
import ./workday { Workday }

pub type Day { pub readonly building: Building, pub readonly dispatcher: Dispatcher }

pub fn Day.new(take workday: Workday) -> Day {
  Day { building: Building(workday), dispatcher: Dispatcher() }
}

// Plays one second.
pub fn Day.step(edit self, rulebook: Rulebook) {
  claim @building.workday == old @building.workday and @building.now == old @building.now + 1

  // The dispatcher is asked once, with these rules and what the sensors show, and then the building
  // is given its answer.
  claim Dispatcher.decide.calls.size == 1 and Building.tick.calls.size == 1
  claim before Dispatcher.decide(asked, rules, shown) {
    asked == old @dispatcher and rules == rulebook and shown == sensors.read(old @building)
  }

  claim before Building.tick(ticked, commands) {
    ticked == old @building and last Dispatcher.decide returned decided and commands == decided
  }

  claim last Dispatcher.decide(asked, _, _) returned _ and @dispatcher == asked
  claim last Building.tick(ticked, _) returned _ and @building == ticked

  commands = @dispatcher.decide(rulebook, sensors.read(@building))
  @building.tick(commands)
}

// What became of each passenger, and the rule behind each car that was sent.
pub data Played { trips: List<Trip>, senders: List<RuleIndex> }

pub fn play(rulebook: Rulebook, workday: Workday) -> Played {
  claim before Day.step(day, rules) { rules == rulebook and day.building.workday == workday }
  claim never uses Building.tick except [Day.step]
  claim never uses Dispatcher.decide except [Day.step]

  // A turn that could never finish would hold up the whole night.
  claim never panics
  claim terminates

  claim result.trips.size == workday.passengers.size
  claim every who: Passenger {
    result.trips.count(trip => trip.passenger == who)
      == workday.passengers.count(passenger => passenger == who)
  }

  // After every second of the day, each passenger really was where their trip's times put them.
  claim Day.step.calls.size == clock.closing - clock.opening
  claim every Day.step(then, _) returned _ {
    every seen: Sighting {
      seen.second != then.building.now
        or trip.fitting(result.trips, seen) == then.building.really(seen.who, seen.place)
    }
  }

  var day = Day(workday)
  while day.building.now < clock.closing {
    invariant every Day.step(then, _) returned _ {
      then.building.now <= day.building.now and every seen: Sighting {
        seen.second != then.building.now
          or day.building.noted(seen) == then.building.really(seen.who, seen.place)
      }
    }

    day.step(rulebook)
  }

  trips = day.building.trips()
  proof same_size(trips, workday.passengers)
  Played { trips, senders: day.dispatcher.senders }
}

proof fn same_size(trips: [Trip], passengers: [Passenger]) {
  require every who: Passenger {
    trips.count(trip => trip.passenger == who) == passengers.count(passenger => passenger == who)
  }

  claim trips.size == passengers.size

  spec travelers = trips.map(trip => trip.passenger)
  prove is_permutation(travelers, passengers)
}
