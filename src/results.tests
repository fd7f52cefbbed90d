import ./clock
import ./passenger { Passenger }
import ./state { Entry }
import ./trip { Trip }
import ./workday

test "a night counts only once its last turn has been played" {
  date = Date { year: 2027, month: 3, day: 1 }
  passenger = Passenger { person: 0, arrives: clock.opening, from: 0, to: 1 }
  played = waits.of([Trip { passenger, fate: :waiting }])
  var state = State {}
  state.nights.put(date, Night(1, report.repair_notice(workday.draw(1)), played))

  state.entries.put((date, "1"), Entry { name: "ann", waits: played })
  state.entries.put((date, "2"), Entry { name: "bo" })
  expect league_table(state).nights.is_empty() and night_results(state, date).results.is_empty()

  state.entries.put((date, "2"), Entry { name: "bo", waits: played })
  expect league_table(state).standings.size == 2 and night_results(state, date).results.size == 2
}
