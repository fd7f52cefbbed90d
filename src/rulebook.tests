fn starting_at(times: [Str]) -> Text {
  periods = times.map(from => `{"from":"TIME","rules":[]}`.replace("TIME", from))
  "\{\"periods\":[{periods.join(",")}]}"
}

fn is_accepted(text: Str) -> Bool { json.try_decode<Rulebook>(text) is not none }

test "periods cover the day in order" {
  expect is_accepted(starting_at(["07:00", "11:30"]))
  expect not is_accepted(starting_at([]))
  expect not is_accepted(starting_at(["08:00"]))
  expect not is_accepted(starting_at(["07:00", "07:00"]))
  expect not is_accepted(starting_at(["07:00", "12:00", "11:00"]))
}

test "a period is in force from its first second" {
  rulebook = json.decode<Rulebook>(starting_at(["07:00", "12:00"]))
  expect rulebook.period_at(12 * clock.hour - 1) == 0
  expect rulebook.period_at(12 * clock.hour) == 1
}

test "a car's zone and parking may each be left out" {
  cars = `"cars":[{},{"zone":{"low":1,"high":1}},{"parking":5},{}],"rules"`
  rulebook = json.decode<Rulebook>(starting_at(["07:00"]).replace(`"rules"`, cars))
  expect rulebook.periods[0].cars.map(car => (car.zone.low, car.zone.high, car.parking))
    == [(0, 15, none), (1, 1, none), (0, 15, 5), (0, 15, none)]
}

test "a rule that makes no sense is refused" {
  period = `{"periods":[{"from":"07:00","rules":[RULE]}]}`
  expect is_accepted(period.replace("RULE", `{"pick":"nearest"}`))

  rule = each(
    `{}`,
    `{"pick":"luckiest"}`,
    `{"pick":"nearest","calls":{"floors":{"low":5,"high":4}}}`,
    `{"pick":"nearest","calls":{"floors":{"low":0,"high":16}}}`,
    `{"pick":"nearest","calls":{"lit_for_at_least":-1}}`,
    `{"pick":"nearest","cars":{"status":[]}}`,
    `{"pick":"nearest","cars":{"load_at_most":13}}`,
  )
  expect not is_accepted(period.replace("RULE", rule))
}
