// These tests break each rule in `State.rules` on purpose. The routes never do, so nothing else
// would notice if a rule were weakened or removed.

fn sample_state() -> State {
  var state = State {}
  state.passes.put(("T1", 1), Pass { opened_by: "olga", opened_at: Moment.epoch() })
  state
}

// Returns the name of the rule that this edit of the sample breaks, if any.
fn broken_rule(make_edit: fn(edit State)) -> Text? {
  before = sample_state()
  var after = copy before, tx = saved_state.fake_tx("olga", Moment.epoch())
  make_edit(edit after)
  saved_state.run_rules(before, after, edit tx)
  tx.broken_rule.map(rule => "{rule.text()}")
}

test "a pass is never removed" {
  expect broken_rule(state => state.passes.remove(("T1", 1))) == "a pass is never removed"
}
