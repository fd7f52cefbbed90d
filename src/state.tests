// These tests break each rule in `State.rules` on purpose. The routes never do, so nothing else
// would notice if a rule were weakened or removed.
import ./clock { WallTime }
import ./samples { waited }
import ./story { Story }

const sunday = Date { year: 2027, month: 2, day: 28 }
const monday = Date { year: 2027, month: 3, day: 1 }
const tuesday = Date { year: 2027, month: 3, day: 2 }

const noon = WallTime { second: 12 * clock.hour }
const repair = RepairRecord { car: "A", from: noon, until: noon }

fn night(seed: u64) -> Night { Night { seed, repair, house: waited([30]) } }

fn result(wait: Int) -> Entry { Entry { name: "", waits: waited([wait]) } }

fn rulebook_of(owner: Str) -> Private<Rulebook> { Private(owner, rulebook.house) }

fn report_of(owner: Str, name: Str = "") -> Private<Report> {
  unluckiest = Story { name, from: 0, to: 1, wait: 0, lines: [] }
  Private(owner, Report { repair, waits: waited([30]), unluckiest, by_hour: [], by_floor: [] })
}

// Monday has been drawn. Ann's turn has been played, and Bo's hasn't. Di starts on Tuesday.
fn on_monday_night() -> State {
  var state = State {}
  for player in ["ann", "bo"] { state.rulebooks.put((player, monday), rulebook_of(player)) }
  state.rulebooks.put(("di", tuesday), rulebook_of("di"))
  state.nights.put(monday, night(1))
  state.entries.put((monday, "ann"), result(30))
  state.reports.put(("ann", monday), report_of("ann"))
  state.entries.put((monday, "bo"), Entry { name: "" })
  state
}

// The nightly work has "" for its user.
fn is_allowed(user_id: Str, make_edit: fn(edit State)) -> Bool {
  before = on_monday_night()
  var after = copy before, tx = saved_state.fake_tx(user_id, Moment.epoch())
  make_edit(edit after)
  saved_state.run_rules(before, after, edit tx)
  tx.broken_rule is none
}

test "a player can change only their own rulebooks" {
  expect is_allowed("bo", state => state.rulebooks.put(("bo", tuesday), rulebook_of("bo")))
  expect not is_allowed("bo", state => state.rulebooks.put(("bo", tuesday), rulebook_of("ann")))
  expect not is_allowed("bo", state => state.rulebooks.put(("cy", tuesday), rulebook_of("cy")))
  expect not is_allowed("bo", state => state.rulebooks.remove(("ann", monday)))
  expect not is_allowed("bo", state => state.rulebooks.remove(("di", tuesday)))
}

test "no rules are submitted for a workday that's been drawn" {
  date = each(sunday, monday)
  expect not is_allowed("cy", state => state.rulebooks.put(("cy", date), rulebook_of("cy")))
}

test "rules that have played stay as long as their player does" {
  expect not is_allowed("bo", state => state.rulebooks.remove(("bo", monday)))
  expect is_allowed("bo", state => {
    state.rulebooks.remove(("bo", monday))
    state.entries.remove((monday, "bo"))
  })
}

test "nights are drawn in order, and never change" {
  expect is_allowed("", state => state.nights.put(tuesday, night(2)))
  expect not is_allowed("", state => state.nights.put(sunday, night(2)))
  expect not is_allowed("", state => state.nights.put(monday, night(2)))
  expect not is_allowed("", state => state.nights.remove(monday))
}

// Saves a result with its report, so that only the rule in question can refuse them.
fn State.finish_turn(edit self, player: Str, entry: Entry, report: Private<Report>) {
  @entries.put((monday, player), entry)
  @reports.put((player, monday), report)
}

fn State.erase_turn(edit self, player: Str) {
  @entries.remove((monday, player))
  @reports.remove((player, monday))
}

test "an entry is made at the draw, and its result never changes" {
  expect is_allowed("", state => state.finish_turn("bo", result(60), report_of("bo")))
  expect not is_allowed("", state => state.entries.put((monday, "ann"), result(60)))
  expect not is_allowed("", state => state.entries.put((monday, "bo"), Entry { name: "cy" }))
  expect not is_allowed("", state => state.entries.put((monday, "cy"), Entry { name: "" }))
  expect not is_allowed("", state => state.entries.put((tuesday, "bo"), Entry { name: "" }))
  expect not is_allowed("ann", state => state.entries.remove((monday, "bo")))
  expect not is_allowed("bo", state => state.entries.remove((monday, "ann")))
}

test "an entry starts without a result" {
  has_result = each(false, true)
  is_drawn = is_allowed("", state => {
    state.nights.put(tuesday, night(2))
    state.entries.put((tuesday, "bo"), if has_result { result(30) } else { Entry { name: "" } })
    if has_result { state.reports.put(("bo", tuesday), report_of("bo")) }
  })

  expect is_drawn == not has_result
}

test "a report belongs to its player, and never changes" {
  expect is_allowed("", state => state.finish_turn("bo", result(30), report_of("bo")))
  expect not is_allowed("", state => state.finish_turn("bo", result(30), report_of("ann")))
  expect not is_allowed("", state => state.reports.put(("ann", monday), report_of("ann", "Zoe")))
  expect not is_allowed("bo", state => state.reports.remove(("ann", monday)))
  expect not is_allowed("bo", state => state.erase_turn("ann"))
}

test "a result and its report come and go together" {
  expect not is_allowed("", state => state.entries.put((monday, "bo"), result(30)))
  expect not is_allowed("", state => state.reports.put(("bo", monday), report_of("bo")))
  expect not is_allowed("ann", state => state.reports.remove(("ann", monday)))
  expect not is_allowed("ann", state => state.entries.remove((monday, "ann")))
  expect is_allowed("ann", state => state.erase_turn("ann"))
}

test "a removed member's rows are deleted, and nobody else's are" {
  var state = on_monday_night(), tx = saved_state.fake_tx("ann", Moment.epoch())
  state.remove_member(edit tx, "ann")
  expect state.rulebooks.all().keys() == [("bo", monday), ("di", tuesday)]
  expect state.entries.all().keys() == [(monday, "bo")] and state.reports.size() == 0
}
