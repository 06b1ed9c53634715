// These tests break each rule in `State.rules` on purpose. The routes never do, so nothing else
// would notice if a rule were weakened or removed.

// Returns the name of the rule that stops `user_id` from making this edit, or "" if none does.
fn broken_rule(before: State, user_id: Str, make_edit: fn(edit State)) -> Text {
  var after = copy before, tx = saved_state.fake_tx(user_id, Moment.epoch())
  make_edit(edit after)
  saved_state.run_rules(before, after, edit tx)
  if tx.broken_rule is some(rule) { "{rule.text()}" } else { "" }
}

fn with_staff() -> State {
  var state = State {}
  for clerk in ["ann", "bo"] { state.staff.put(clerk, :clerk) }
  state.staff.put("max", :manager)
  state
}

test "only an admin changes staff and settings" {
  expect broken_rule(with_staff(), "ann", state => state.staff.put("ann", :director))
    == "only an admin changes staff and settings"

  expect broken_rule(with_staff(), "max", state => state.policy.manager_limit = 9_999)
    == "only an admin changes staff and settings"
}

test "only a clerk keeps the records" {
  customer = Customer { name: "Cy", member: none }
  expect broken_rule(with_staff(), "ann", state => state.customers.put("c", customer)) == ""
  expect broken_rule(with_staff(), "max", state => state.customers.put("c", customer))
    == "only a clerk keeps the records"
}
