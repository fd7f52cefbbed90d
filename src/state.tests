// These tests break each rule in `State.rules` on purpose. The routes never do, so nothing else
// would notice if a rule were weakened or removed.
import ./clock { WallTime }
import ./rulebook { Period }

const monday = Date { year: 2027, month: 3, day: 1 }

// Returns whether the rules let `user_id` make this edit, after Ann has submitted for Monday.
fn is_allowed(user_id: Str, make_edit: fn(edit State)) -> Bool {
  var before = State {}
  before.rulebooks.put(("ann", monday), rulebook_of("ann"))
  var after = copy before, tx = saved_state.fake_tx(user_id, Moment.epoch())
  make_edit(edit after)
  saved_state.run_rules(before, after, edit tx)
  tx.broken_rule is none
}

fn rulebook_of(owner: Str) -> Private<Rulebook> {
  period = Period { from: WallTime { second: clock.opening }, rules: [] }
  Private(owner, Rulebook { periods: [period] })
}

test "a player can change only their own rulebooks" {
  expect is_allowed("bo", state => state.rulebooks.put(("bo", monday), rulebook_of("bo")))
  expect not is_allowed("bo", state => state.rulebooks.put(("bo", monday), rulebook_of("ann")))
  expect not is_allowed("bo", state => state.rulebooks.put(("cy", monday), rulebook_of("cy")))
  expect not is_allowed("bo", state => state.rulebooks.remove(("ann", monday)))
}

test "a removed member's rows are deleted, and nobody else's are" {
  var state = State {}, tx = saved_state.fake_tx("ann", Moment.epoch())
  for owner in ["ann", "bo"] { state.rulebooks.put((owner, monday), rulebook_of(owner)) }
  state.remove_member(edit tx, "ann")
  expect state.rulebooks.all().keys() == [("bo", monday)]
}
