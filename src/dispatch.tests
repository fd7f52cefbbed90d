import json
import ./clock
import ./rulebook { Floors }
import ./samples { all_day, car_at, read_rules }

const noon = 12 * clock.hour
const fifth_up = Landing { floor: 5, direction: :up }

// The fifth floor's up button has just been pressed. The nearest car is going the wrong way, the
// next has two stops, the third has three riders for one floor, and the farthest is idle.
fn busy_panel() -> Panel {
  cars: List<CarReading> = [
    car_at(4, :down, [0, 1]),
    car_at(3, :up, [8, 9]),
    car_at(1, :up, [7, 7, 7]),
    car_at(15),
  ]
  Panel { now: noon, calls: [Call { landing: fifth_up, lit_since: noon }], cars }
}

fn Dispatcher.sent(edit self, rulebook: Rulebook, panel: Panel) -> CarIndex? {
  _ = @decide(rulebook, panel)
  @assignment(fifth_up)?.car
}

fn first_sent(list: Str, panel: Panel = busy_panel()) -> CarIndex? {
  var dispatcher = Dispatcher()
  dispatcher.sent(all_day(read_rules(list)), panel)
}

test "a rule picks among the cars that fit it" {
  expect first_sent(`{"pick":"nearest"}`) == 0
  expect first_sent(`{"pick":"emptiest"}`) == 3
  expect first_sent(`{"pick":"nearest","cars":{"status":["approaching"]}}`) == 1
  expect first_sent(`{"pick":"fewest_stops","cars":{"status":["approaching"]}}`) == 2
  expect first_sent(`{"pick":"emptiest","cars":{"status":["elsewhere"]}}`) == 0
  expect first_sent(`{"pick":"nearest","cars":{"status":["idle"]}}`) == 3
  expect first_sent(`{"pick":"nearest","cars":{"load_at_most":1}}`) == 3
  expect first_sent(`{"pick":"nearest","cars":{"load_at_most":2}}`) == 0
}

test "a call that fits no rule gets no car" {
  rule = `{"pick":"nearest","calls":FILTER}`
  fits = `{"floors":{"low":5,"high":5},"direction":"up","during_repair":false}`
  expect first_sent(rule.replace("FILTER", fits)) == 0

  misfit = each(
    `{"floors":{"low":6,"high":15}}`,
    `{"floors":{"low":0,"high":4}}`,
    `{"direction":"down"}`,
    `{"lit_for_at_least":1}`,
    `{"during_repair":true}`,
  )
  expect first_sent(rule.replace("FILTER", misfit)) is none
}

test "a car is kept to its zone, unless the rule says otherwise" {
  var rulebook = all_day(read_rules(`{"pick":"nearest"}`)), dispatcher = Dispatcher()
  rulebook.periods[0].cars[0].zone = Floors { low: 0, high: 4 }
  expect dispatcher.sent(rulebook, busy_panel()) == 1

  rulebook.periods[0].rules[0].cars.in_zone = false
  dispatcher = Dispatcher()
  expect dispatcher.sent(rulebook, busy_panel()) == 0
}

test "a call keeps its car until a higher rule takes it over" {
  rulebook =
    all_day(read_rules(`{"calls":{"lit_for_at_least":30},"pick":"emptiest"},{"pick":"nearest"}`))
  var panel = busy_panel(), dispatcher = Dispatcher()
  expect dispatcher.sent(rulebook, panel) == 0

  panel.cars[1] = car_at(5, :up, [8])
  panel.now = noon + 29
  expect dispatcher.sent(rulebook, panel) == 0

  panel.now = noon + 30
  expect dispatcher.sent(rulebook, panel) == 3
}

test "a car that fills up or is taken out gives its calls back" {
  rulebook = all_day(read_rules(`{"pick":"nearest"}`))
  var panel = busy_panel(), dispatcher = Dispatcher()
  expect dispatcher.sent(rulebook, panel) == 0
  if each(true, false) { panel.cars[0].load = 12 } else { panel.cars[0].is_in_service = false }
  expect dispatcher.sent(rulebook, panel) == 1
}

test "a new period deals the calls again" {
  rulebook = json.decode<Rulebook>("""
    \{"periods":[
      \{"from":"07:00","rules":[\{"pick":"nearest"}]},
      \{"from":"12:01","rules":[\{"pick":"emptiest"}]}]}
    """)
  var dispatcher = Dispatcher()
  expect dispatcher.sent(rulebook, busy_panel()) == 0
  expect dispatcher.sent(rulebook, Panel { ..busy_panel(), now: noon + 60 }) == 3
}

test "a rule is noted each time it gives a call a car, and not while the call keeps it" {
  rulebook =
    all_day(read_rules(`{"calls":{"lit_for_at_least":30},"pick":"nearest"},{"pick":"nearest"}`))
  var panel = busy_panel(), dispatcher = Dispatcher()
  for seconds in [0, 29, 30, 31] {
    panel.now = noon + seconds
    expect dispatcher.sent(rulebook, panel) == 0
  }

  expect dispatcher.senders.map(sender => sender.rule) == [1, 0]

  panel.cars[0].load = 12
  expect dispatcher.sent(rulebook, panel) == 1
  expect dispatcher.senders.map(sender => sender.rule) == [1, 0, 0]
}

test "the oldest call gets the only idle car" {
  var panel = busy_panel()
  panel.calls.insert(0, Call {
    landing: Landing { floor: 2, direction: :down },
    lit_since: noon - 1,
  })

  expect first_sent(`{"pick":"nearest","cars":{"status":["idle"]}}`, panel) is none
}

test "a car has to be short of a call to be approaching it, and turns round at the lobby" {
  lobby_up = Landing { floor: 0, direction: :up }
  expect status(car_at(6, :up), 1, fifth_up) == :elsewhere
  expect status(car_at(6, :down), 1, fifth_up) == :elsewhere
  expect status(car_at(6, :down), 1, lobby_up) == :approaching
  expect status(car_at(6, :up), 1, lobby_up) == :elsewhere
}
