// These tests break each rule in `State.rules` on purpose. The mutations never do, so nothing else
// would notice if a rule were weakened or removed.
import ./team { answers_of, day }

// Ann has interviewed a household in Begnas, which grows rice.
fn sample_state() -> State {
  var sample = State {}
  sample.villages.insert("begnas", "Begnas")
  sample.villages.insert("jungu", "Jugu")
  sample.crops.insert("beans", Crop { name: "Beans", lines: Lines {} })
  sample.crops.insert("rice", Crop { name: "Rice", lines: Lines {} })
  sample.households.insert("gurung", household_of("ann"))
  sample.links.insert(("rice", "1"), sample_link())
  sample
}

fn sample_link() -> Link {
  Link { name: "Aanadi", same_as: "Anadi", reason: "", curator_id: "curator", at: Moment.epoch() }
}

fn household_of(
  officer: Str,
  village_id: Str = "begnas",
  crop_id: Str = "rice",
) -> Private<History> {
  Private(officer, History(answers_of("Gurung", village_id, crop_id, [("Anadi", 300)])))
}

// Returns whether the rules let `user_id` make this edit. Only "curator" is a curator.
fn is_allowed(user_id: Str, make_edit: fn(edit State)) -> Bool {
  role: Role = if user_id == "curator" { :curator } else { :officer }
  before = sample_state()
  var after = copy before, tx = saved_state.fake_tx(user_id, Moment.epoch(), role.rank())
  make_edit(edit after)
  saved_state.run_rules(before, after, edit tx)
  tx.broken_rule is none
}

test "only a curator can set someone else's name" {
  expect is_allowed(each("ann", "curator"), db => db.names.put("ann", "Ann"))
  expect not is_allowed("bo", db => db.names.put("ann", "Ann"))
}

test "only a curator changes the villages" {
  expect is_allowed("curator", db => db.villages.put("jungu", "Jungu"))
  expect not is_allowed("ann", db => db.villages.put(each("begnas", "jungu"), "Jungu"))
}

test "only a curator changes the crops" {
  crop = Crop { name: "Rice", lines: Lines { many_households: 9 } }
  expect is_allowed("curator", db => db.crops.put("rice", crop))
  expect not is_allowed("ann", db => db.crops.put(each("rice", "beans"), crop))
}

test "only its own officer changes a household" {
  expect is_allowed("ann", db => db.households.remove("gurung"))
  other = each("bo", "curator")
  expect is_allowed(other, db => db.households.put("thapa", household_of(other)))
  expect not is_allowed(other, db => db.households.remove("gurung"))
  expect not is_allowed(other, db => db.households.put("gurung", household_of(other)))
  expect not is_allowed(other, db => db.households.put("thapa", household_of("ann")))
}

test "an interview's village and crops exist" {
  expect not is_allowed(
    "ann",
    db => db.households.put("thapa", household_of("ann", village_id: "x")),
  )
  expect not is_allowed("ann", db => db.households.put("thapa", household_of("ann", crop_id: "x")))
  expect not is_allowed("curator", db => db.villages.remove("begnas"))
  expect not is_allowed("curator", db => db.crops.remove("rice"))
}

test "only a curator links or separates names" {
  user_id = each("ann", "curator")
  expect is_allowed(user_id, db => db.links.put(("rice", "2"), sample_link()))
    == (user_id == "curator")
  expect is_allowed(user_id, db => db.links.remove(("rice", "1"))) == (user_id == "curator")
}

test "linking and separating change no interview" {
  expect not is_allowed("curator", db => {
    db.links.remove(("rice", "1"))
    db.households.put("thapa", household_of("curator"))
  })
}

test "only a curator records seed, and its crop and village then stay" {
  sample = Sample { name: "Kalo", village_id: "jungu", date: day("2027-02-25"), label: "" }
  expect is_allowed("curator", db => db.samples.put(("beans", "1"), sample))
  expect not is_allowed("ann", db => db.samples.put(("beans", "1"), sample))

  (has_sample, removes_crop) = (each(true, false), each(true, false))
  may_remove = is_allowed("curator", db => {
    if has_sample { db.samples.put(("beans", "1"), sample) }
    if removes_crop { db.crops.remove("beans") } else { db.villages.remove("jungu") }
  })

  expect may_remove != has_sample
}

test "a sample's village and crop exist" {
  (crop_id, village_id) = each(("x", "jungu"), ("beans", "x"))
  sample = Sample { name: "Kalo", village_id, date: day("2027-02-25"), label: "" }
  expect not is_allowed("curator", db => db.samples.put((crop_id, "1"), sample))
}

test "once someone is disabled, a curator can remove their household, and that's all" {
  (user_id, is_disabled) = (each("curator", "bo"), each(true, false))
  role: Role = if user_id == "curator" { :curator } else { :officer }
  var tx = saved_state.fake_tx(user_id, Moment.epoch(), role.rank())
  leaver = members.add_account(edit tx, "di@example.com", members.no_password(), database).id
  if is_disabled {
    members.disable(edit tx, leaver, members.allowed_by_app(), database)
  }

  var before = sample_state()
  before.households.insert("rai", household_of(leaver))

  var after = copy before
  change = each("remove", "remove Ann's", "correct", "take over", "hand on", "add")
  match change {
    "remove" => after.households.remove("rai")
    "remove Ann's" => after.households.remove("gurung")
    "correct" => after.households.put("rai", household_of(leaver, village_id: "jungu"))
    "take over" => after.households.put("rai", household_of(user_id))
    "hand on" => after.households.put("rai", household_of("ann"))
    else => after.households.put("thapa", household_of(leaver))
  }

  saved_state.run_rules(before, after, edit tx)
  expect (tx.broken_rule is none) == (change == "remove" and role is :curator and is_disabled)
}

test "a confirmed sample can only be removed" {
  sample = Sample { name: "Kalo", village_id: "jungu", date: day("2027-02-25"), label: "" }
  confirmed = Sample { ..sample, is_confirmed: true }
  expect may_change_sample(sample, confirmed) and may_change_sample(confirmed, none)
  expect not may_change_sample(confirmed, each(sample, Sample { ..confirmed, name: "Seto" }))
}

// Returns whether the rules let a curator replace a sample, or remove it if `now` is none.
fn may_change_sample(was: Sample, now: Sample?) -> Bool {
  var before = sample_state()
  before.samples.put(("rice", "1"), was)
  var after = copy before, tx = saved_state.fake_tx("curator", Moment.epoch(), Role.curator.rank())
  if now is some(sample) {
    after.samples.put(("rice", "1"), sample)
  } else {
    after.samples.remove(("rice", "1"))
  }

  saved_state.run_rules(before, after, edit tx)
  tx.broken_rule is none
}

test "a sample keeps its village, date and label" {
  sample = Sample { name: "Kalo", village_id: "jungu", date: day("2027-02-25"), label: "" }
  expect may_change_sample(sample, Sample { ..sample, name: "Seto" })
  expect not may_change_sample(
    sample,
    each(
      Sample { ..sample, village_id: "begnas" },
      Sample { ..sample, date: day("2027-02-26") },
      Sample { ..sample, label: "A1" },
    ),
  )
}
