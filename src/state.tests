// These tests break each rule on purpose. The mutations never do, so nothing else would notice if
// a rule were weakened or removed.

fn is_allowed(user_id: Str, role: Role, make_edit: fn(edit State)) -> Bool {
  before = State {}
  var after = copy before, tx = saved_state.fake_tx(user_id, Moment.epoch(), role.rank)
  make_edit(edit after)
  saved_state.run_rules(before, after, edit tx)
  tx.broken_rule is none
}

test "only the coordinator names someone else" {
  expect is_allowed("ann", :staff, current => current.names.put("ann", "Ann"))
  expect not is_allowed("bo", :mover, current => current.names.put("ann", "Ann"))
  expect is_allowed("bo", :coordinator, current => current.names.put("ann", "Ann"))
}

test "only the coordinator changes the rooms" {
  den = Room { name: "Den", floor: "" }
  expect is_allowed("bo", :coordinator, current => current.rooms.put("den", den))
  expect not is_allowed("ann", :staff, current => current.rooms.put("den", den))
}
