// What became of a passenger by closing time.
import ./clock { Second, Span }
import ./passenger { Passenger }

pub type Fate = waiting | riding(boarded: Second) | delivered(boarded: Second, alighted: Second)

pub data Trip { passenger: Passenger, fate: Fate }
  where match fate {
    :waiting => true
    :riding(boarded) => passenger.arrives <= boarded
    :delivered(boarded, alighted) => passenger.arrives <= boarded <= alighted
  }

// The seconds from reaching the hall to stepping into a car, or to closing if no car ever came.
pub fn Trip.wait(self) -> Span {
  claim if @fate is :waiting {
    result == clock.closing - @passenger.arrives and result >= 3600
  }

  claim if @fate is :riding(boarded) | :delivered(boarded, _) {
    result == boarded - @passenger.arrives
  }

  match @fate {
    :waiting => clock.closing - @passenger.arrives
    :riding(boarded) | :delivered(boarded, _) => boarded - @passenger.arrives
  }
}

// The seconds spent in a car.
pub fn Trip.ride(self) -> Span {
  match @fate {
    :waiting => 0
    :riding(boarded) => clock.closing - boarded
    :delivered(boarded, alighted) => alighted - boarded
  }
}
