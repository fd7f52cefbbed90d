import ./rulebook { Floors }
import ./samples { all_day }

test "the hours and the floors each add up to the day" {
  report = make(rulebook.house, workday.draw(each(1, 2)))
  for parts in [report.by_hour.map(part => part.waits), report.by_floor.map(part => part.waits)] {
    expect parts.sum(part => part.passengers) == report.waits.passengers
    expect parts.sum(part => part.penalty) == report.waits.penalty
  }

  expect report.unluckiest.wait == report.waits.longest_wait
}

test "ignoring the top floor shows in the report, and ruins the score" {
  var ignoring = rulebook.house
  for edit rule in ignoring.periods[0].rules { rule.calls.floors = Floors { low: 0, high: 14 } }

  today = workday.draw(1)
  (report, fair) = (make(ignoring, today), make(rulebook.house, today))
  expect report.waits.waiting > 0 and report.waits.waiting == report.by_floor[15].waits.waiting
  expect report.unluckiest.from == 15
  expect report.waits.penalty > 100 * fair.waits.penalty
}

test "any rulebook gets a full report" (
  rules: rulebook.Rules,
  cars: [rulebook.Posting; 4],
  seed: u64,
) {
  today = workday.draw(seed)
  report = make(all_day(rules, cars), today)
  expect report.by_floor.sum(part => part.waits.passengers) == today.passengers.size
  expect 3 <= report.unluckiest.lines.size <= 21
  expect report.unluckiest.lines.map(line => line.at.second).is_sorted()
}

// A day is proved to end without a panic, but the story of one isn't.
test "a rulebook that changes during the day gets a full report" (
  morning: rulebook.Pick,
  afternoon: rulebook.Rules,
  cars: [rulebook.Posting; 4],
  minutes: u8,
) {
  only_idle = rulebook.Rule { cars: rulebook.CarFilter { status: [:idle] }, pick: morning }
  change = WallTime { second: 11 * clock.hour + Int(minutes) * clock.minute }
  periods: List<rulebook.Period> = [
    rulebook.Period { from: WallTime { second: clock.opening }, rules: [only_idle] },
    rulebook.Period { from: change, cars, rules: afternoon },
  ]

  today = workday.draw(minutes)
  report = make(Rulebook { periods }, today)
  expect report.by_hour.sum(part => part.waits.passengers) == today.passengers.size
  expect 3 <= report.unluckiest.lines.size <= 21
  expect report.unluckiest.lines.map(line => line.at.second).is_sorted()
}
