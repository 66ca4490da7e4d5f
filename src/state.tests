// These tests break each rule in `State.rules` on purpose. The mutations never do, so nothing else
// would notice if a rule were weakened or removed.

fn sample_state() -> State {
  var sample = State {}
  sample.villages.insert("begnas", "Begnas")
  sample
}

// Returns whether the rules let `user_id` make this edit. Only "curator" is a curator.
fn is_allowed(user_id: Str, make_edit: fn(edit State)) -> Bool {
  role: Role = if user_id == "curator" { :curator } else { :officer }
  before = sample_state()
  var after = copy before, tx = saved_state.fake_tx(user_id, Moment.epoch(), role.rank())
  make_edit(edit after)
  saved_state.run_rules(before, after, edit tx)
  tx.broken_rule is none
}

test "only a curator can set someone else's name" {
  expect is_allowed(each("ann", "curator"), db => db.names.put("ann", "Ann"))
  expect not is_allowed("bo", db => db.names.put("ann", "Ann"))
}

test "only a curator changes the villages" {
  expect is_allowed("curator", db => db.villages.put("jungu", "Jungu"))
  expect not is_allowed("ann", db => db.villages.put(each("begnas", "jungu"), "Jungu"))
}
