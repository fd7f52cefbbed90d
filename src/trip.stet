// What became of a passenger by closing time.
import ./clock { Second, Span }
import ./passenger { Passenger }

pub type Fate = waiting | riding(boarded: Second) | delivered(boarded: Second, alighted: Second)

pub data Trip { passenger: Passenger, fate: Fate }
  where match fate {
    :waiting => true
    :riding(boarded) => passenger.arrives <= boarded
    :delivered(boarded, alighted) => passenger.arrives <= boarded <= alighted
  }

pub type Place = not_here_yet | hall | car | destination

// A passenger, seen in some place as a second begins.
pub data Sighting { who: Passenger, place: Place, second: Second }

// Whether a passenger's times agree with a sighting. Stepping in or out takes the whole of the
// second that's noted.
pub spec fn Sighting.fits(self, passenger: Passenger, fate: Fate) -> Bool {
  place: Place = match fate {
    :delivered(_, alighted) if alighted < @second => :destination
    :riding(boarded) | :delivered(boarded, _) if boarded < @second => :car
    else => if passenger.arrives <= @second { :hall } else { :not_here_yet }
  }

  passenger == @who and place == @place
}

pub spec fn fitting(trips: [Trip], seen: Sighting) -> Int {
  trips.count(trip => seen.fits(trip.passenger, trip.fate))
}

// The seconds from reaching the hall to stepping into a car, or to closing if no car ever came.
pub fn Trip.wait(self) -> Span {
  claim if @fate is :waiting {
    result == clock.closing - @passenger.arrives and result >= 3600
  }

  claim if @fate is :riding(boarded) | :delivered(boarded, _) {
    result == boarded - @passenger.arrives
  }

  match @fate {
    :waiting => clock.closing - @passenger.arrives
    :riding(boarded) | :delivered(boarded, _) => boarded - @passenger.arrives
  }
}

// The seconds spent in a car.
pub fn Trip.ride(self) -> Span {
  match @fate {
    :waiting => 0
    :riding(boarded) => clock.closing - boarded
    :delivered(boarded, alighted) => alighted - boarded
  }
}
