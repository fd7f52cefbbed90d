// Short, crowded workdays for tests to generate.
import ./clock
import ./passenger { Passenger }
import ./tower { Floor }
import ./workday { Repair, Workday }

// A group that turns up together in the day's first minutes.
pub data Group { after: u8, size: u8, from: Floor, to: Floor }

pub fn rush(groups: [Group]) -> Workday {
  var passengers = List<Passenger>()
  for group in groups.sorted_by(group => group.after) {
    if group.from == group.to { continue }
    for _ in 0..1 + group.size % 20 {
      arrives = clock.opening + Int(group.after)
      passengers.push(Passenger {
        person: passengers.size,
        arrives,
        from: group.from,
        to: group.to,
      })
    }
  }

  Workday {
    passengers,
    repair: Repair { car: 1, from: clock.opening + 40, until: clock.opening + 200 },
  }
}
