import ./samples { waited }
import ./standings { league_table }
import ./state { Entry }
import ./workday

test "a night counts only once its last turn has been played" {
  date = Date { year: 2027, month: 3, day: 1 }
  played = waited([46_800])
  var state = State {}
  state.nights.put(date, Night(1, workday.draw(1).repair.record(), played))

  state.entries.put((date, "1"), Entry { name: "ann", waits: played })
  state.entries.put((date, "2"), Entry { name: "bo" })
  expect league_table(state).nights.is_empty() and night_results(state, date).results.is_empty()

  state.entries.put((date, "2"), Entry { name: "bo", waits: played })
  expect league_table(state).standings.size == 2 and night_results(state, date).results.size == 2
}

test "the standings go by nights played first, and a night's results by penalty alone" {
  (first, second) = (Date { year: 2027, month: 3, day: 1 }, Date { year: 2027, month: 3, day: 2 })
  var state = State {}
  for date in [first, second] {
    state.nights.put(date, Night(1, workday.draw(1).repair.record(), waited([6, 8])))
    state.entries.put((date, "1"), Entry { name: "ann", waits: waited([10, 20]) })
  }

  state.entries.put((second, "2"), Entry { name: "di", waits: waited([2, 6]) })
  state.entries.put((second, "3"), Entry { name: "cy", waits: waited([1, 3]) })
  state.entries.put((second, "4"), Entry { name: "bo", waits: waited([1, 3]) })

  expect league_table(state).standings.map(row => "{row.rank} {row.name} {row.penalty}")
    == ["1 ann 1000", "2 bo 110", "2 cy 110", "4 di 140"]
  expect night_results(state, second).results.map(row => "{row.rank} {row.name}")
    == ["1 bo", "1 cy", "3 di", "4 ann"]
}
