// One person's trip from one floor to another.
import ./clock { Second }
import ./tower { Floor, Landing }

// Nobody turns up in the last hour, so anyone who's never picked up has waited at least that long.
pub const last_arrival = clock.closing - clock.hour

pub type ArrivalTime = Int where clock.opening <= it <= last_arrival

// `person` tells the tower's people apart. Each makes several trips in a day.
pub data Passenger { person: Size, arrives: ArrivalTime, from: Floor, to: Floor } where from != to

pub fn Passenger.landing(self) -> Landing {
  Landing { floor: @from, direction: tower.way(@from, @to) }
}

// A passenger who has stepped into a car.
pub data Rider { passenger: Passenger, boarded: Second } where passenger.arrives <= boarded
