// These tests break each rule in `State.rules` on purpose. The routes never do, so nothing else
// would notice if a rule were weakened or removed.

fn sample_state() -> State {
  var state = State {}
  state.stores.put("soho", Store { name: "Soho", time_zone: "Europe/London" })
  state
}

// Returns whether the rules let this user make this edit. The user "admin" is an admin.
fn is_allowed(user_id: Str, make_edit: fn(edit State)) -> Bool {
  before = sample_state()
  role = if user_id == "admin" { admin_role } else { 0 }
  var after = copy before, tx = saved_state.fake_tx(user_id, Moment.epoch(), role)
  make_edit(edit after)
  saved_state.run_rules(before, after, edit tx)
  tx.broken_rule is none
}

test "only an admin adds a store, and it keeps its time zone" {
  paris = Store { name: "Paris", time_zone: "Europe/Paris" }
  expect is_allowed("admin", state => state.stores.put("paris", paris))
  expect not is_allowed("mia", state => state.stores.put("paris", paris))
  expect not is_allowed("admin", state => state.stores.put("soho", paris))
  expect not is_allowed("admin", state => state.stores.remove("soho"))
}
