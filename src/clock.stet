// The clock on the tower's wall, which has nothing to do with the server's.
import time

pub const minute = 60
pub const hour = 60 * minute

pub const opening = 7 * hour
pub const closing = 20 * hour

// A time in the workday, in seconds since midnight.
pub type Second = Int where opening <= it <= closing

// A number of seconds that fits in a workday.
pub type Span = Int where 0 <= it <= closing - opening

// A time as players write and read it.
pub data WallTime { second: Second }

pub WallTime is Shown {
  fn text(self) -> Text {
    parts = [@second / hour, @second % hour / minute, @second % minute]
    parts.map(part => part.zero_pad(2)).join(":")
  }
}

pub WallTime is FromText {
  misfit = "must be a time from 07:00 to 20:00"

  fn read(text: Str) -> WallTime? {
    ms = (try time.TimeOfDay.parse(text)).ms_since_midnight()
    if ms % 1000 != 0 { return none }
    WallTime { second: try Second.of(ms / 1000) }
  }
}

expect WallTime.read("11:30") == WallTime { second: 11 * hour + 30 * minute }
expect WallTime.read(each("06:59:59", "20:00:01", "11:30:00.5", "noon", "")) is none

test "a time reads back as it's written" (at: WallTime) { expect WallTime.read("{at}") == at }
