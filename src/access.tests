import calls { Edit, Seen }
import server/access_test { Customer }
import server/scenarios { TestClient, anonymous }
import server/two_worlds
import ../share/area { Area, Unit }
import ../share/boxes { Lines }
import ../share/interview { Interview, Visit }
import ./account { signed_in }
import ./households
import ./leavers
import ./links { Pair, Proposal }
import ./main { play }
import ./people { id_of, invited }
import ./samples
import ./team {
  Team, answers_of, day, first_visits, link_rice, sample_of, seen_household, seen_proposal,
  seen_sample,
}
import ./variety_details
import ./villages
import ./crops

// This finds each export by itself, and fails if an officer can see or change what's another's, or
// use what's only for curators.
test "each route keeps users apart" with scenarios {
  set_time_limit(5m)
  access_test.run(play, set_up_users, [
    :shared("/_calls/reset/*"),
    :shared_reply("/_calls/crops/list /_calls/villages/list"),
    // It only joins those two lists to `earlier_names`, which is checked here by itself.
    :shared_reply("/_calls/households/choices"),
    :shared_input("/_calls/households/*", "village_id"),
    :shared_input("/_calls/households/*", "crop_id"),
  ])
}

// This plays a scene twice, changing only a secret, and fails if any route then sends an outsider
// something different.
test "only a curator can tell what someone's email address is" with scenarios {
  set_time_limit(5m)
  two_worlds.run(play, worlds => {
    (curator, (bo, _)) = (signed_in("curator"), invited("bo"))
    _ = worlds.secretly_either(
      owner: curator,
      outsiders: [bo, anonymous()],
      () => curator.post_call(Server.people.invite("Ann", "ann@example.com", :officer)),
      () => curator.post_call(Server.people.invite("Ann", "amy@example.com", :officer)),
    )
    try_to_link(bo, curator.send(Server.crops.add("Rice")))
    try_to_withdraw([bo, anonymous()], id_of(curator, "curator"), "nowhere")
    try_to_visit([bo, anonymous()], "nobody", answers_of("Gurung", "nowhere", "nothing", []))
  })
}

test "an officer can't tell that another has interviewed a household" with scenarios {
  set_time_limit(5m)
  two_worlds.run(play, worlds => {
    us = Team()
    recording = Server.households.record(us.gurungs())
    _ = worlds.secretly(
      owner: us.ann,
      outsiders: [us.bo, anonymous()],
      () => us.ann.post_call(recording),
    )
    try_to_link(us.bo, us.rice)
    try_to_withdraw([us.bo, anonymous()], id_of(us.curator, "ann"), us.begnas)
    _ = us.bo.send(recording)
  })
}

test "a curator can't tell the name or the notes of a household that offers no seed"
    with scenarios {
  set_time_limit(5m)
  two_worlds.run(play, worlds => {
    us = Team()
    gurungs = answers_of("Gurung", us.begnas, us.rice, [("Anadi", 300), ("Aanadi", 200)])
    others = Interview { ..gurungs, household: "Thapa", notes: "By the well" }
    _ = worlds.secretly_either(
      owner: us.ann,
      outsiders: [us.curator],
      () => us.ann.post_call(Server.households.record(gurungs)),
      () => us.ann.post_call(Server.households.record(others)),
    )
    try_to_withdraw([us.curator], id_of(us.curator, "ann"), us.begnas)
    clear_up_after_bo(us)
    collect_anadi(us)
    _ = link_rice(us, "Aanadi", "Anadi")
  })
}

test "a curator can't tell the notes of a household that does offer seed" with scenarios {
  set_time_limit(5m)
  two_worlds.run(play, worlds => {
    us = Team()
    var gurungs = answers_of("Gurung", us.begnas, us.rice, [("Anadi", 300), ("Aanadi", 200)])
    gurungs.offers_seed = true
    with_notes = Interview { ..gurungs, notes: "By the well" }
    _ = worlds.secretly_either(
      owner: us.ann,
      outsiders: [us.curator],
      () => us.ann.post_call(Server.households.record(gurungs)),
      () => us.ann.post_call(Server.households.record(with_notes)),
    )
    try_to_withdraw([us.curator], id_of(us.curator, "ann"), us.begnas)
    clear_up_after_bo(us)
    collect_anadi(us)
    _ = link_rice(us, "Aanadi", "Anadi")
  })
}

test "an officer can't tell whether another has corrected a household or withdrawn it"
    with scenarios {
  set_time_limit(5m)
  two_worlds.run(play, worlds => {
    us = Team()
    answers = us.gurungs()
    id = us.ann.send(Server.households.record(answers))
    moved = answers_of("Thapa", us.jungu, us.rice, [("Anadi", 20)])
    _ = worlds.secretly_either(
      owner: us.ann,
      outsiders: [us.bo, anonymous()],
      () => us.ann.post_call(Server.households.correct(id, 1, Edit.of(answers, moved))),
      () => us.ann.post_call(Server.households.withdraw(Seen.of(households.Household {
        id,
        answers,
        visits: 1,
      }))),
    )
    try_to_link(us.bo, us.rice)
    try_to_withdraw([us.bo, anonymous()], id_of(us.curator, "ann"), us.jungu)
    _ = us.bo.send(Server.households.record(moved))
  })
}

test "an officer can't tell that another has revisited a household" with scenarios {
  set_time_limit(5m)
  two_worlds.run(play, worlds => {
    (us, gurung, rai) = first_visits()
    _ = worlds.secretly(
      owner: us.ann,
      outsiders: [us.bo, anonymous()],
      () => us.ann.post_call(Server.households.revisit(gurung, us.return_visit([("Anadi", 20)]))),
    )
    try_to_link(us.bo, us.rice)
    try_to_withdraw([us.bo, anonymous()], id_of(us.curator, "ann"), us.begnas)
    try_to_visit([us.bo, anonymous()], gurung, us.gurungs())
    us.revisit(us.bo, rai, [("Anadi", 20)])
  })
}

test "a curator can't tell the name or the notes of a household that no longer offers seed"
    with scenarios {
  set_time_limit(5m)
  two_worlds.run(play, worlds => {
    (us, gurung, _) = first_visits()
    us.revisit(us.ann, gurung, [("Anadi", 300), ("Aanadi", 200)])
    offer = us.ann.send(Server.households.one_visit(gurung, 1))
    renamed = Interview { ..offer, household: "Thapa", notes: "By the well" }
    _ = worlds.secretly_either(
      owner: us.ann,
      outsiders: [us.curator],
      () => us.ann.post_call(Server.households.correct(gurung, 1, Edit.of(offer, offer))),
      () => us.ann.post_call(Server.households.correct(gurung, 1, Edit.of(offer, renamed))),
    )
    try_to_withdraw([us.curator], id_of(us.curator, "ann"), us.begnas)
    try_to_visit([us.curator], gurung, offer)
    _ = us.curator.send(Server.variety_details.by_name(us.rice, "Kalo"))
    clear_up_after_bo(us)
    collect_anadi(us)
    _ = us.curator.send(Server.variety_details.by_name(us.rice, "Kalo"))  // Nobody grows it now.
    _ = link_rice(us, "Aanadi", "Anadi")
  })
}

// If these got as far as the visits, a refusal would say how many there are, or when they were.
fn try_to_visit(outsiders: [TestClient], id: Str, answers: Interview) {
  for outsider in outsiders {
    _ = outsider.post_call(Server.households.visits_to(id))
    _ = outsider.post_call(Server.households.one_visit(id, 2))
    _ = outsider.post_call(Server.households.correct(id, 2, Edit.of(answers, answers)))
    _ = outsider.post_call(Server.households.revisit(id, Visit {
      ..answers.visit(),
      date: day("2026-11-01"),
    }))

    seen = Seen.of(households.Household { id, answers, visits: 2 })
    _ = outsider.post_call(Server.households.remove_latest_visit(seen))
  }
}

// If these got as far as the names, the refusal would say whether anyone has reported Anadi.
fn try_to_link(officer: TestClient, crop_id: Str) {
  pair = Pair { crop_id, name: "Anadi", same_as: "Ekle" }
  for outsider in [copy officer, anonymous()] {
    _ = outsider.post_call(Server.links.preview(pair))
    _ = outsider.post_call(Server.links.link(Seen.of(Proposal { pair, name_keys: [] }), ""))
  }
}

// That officer isn't disabled, so no refusal may say whether they have either household.
fn try_to_withdraw(outsiders: [TestClient], officer_id: Str, village_id: Str) {
  for outsider in outsiders {
    for name in ["Gurung", "Thapa"] {
      _ = outsider.post_call(Server.leavers.withdraw_household(officer_id, village_id, name))
    }

    _ = outsider.post_call(Server.leavers.find(officer_id))
    _ = outsider.post_call(Server.leavers.remove_all(Seen.of(leavers.Leaver {
      id: officer_id,
      households: 1,
    })))
  }
}

// Bo leaves, with households that have the same names as Ann's might.
fn clear_up_after_bo(us: Team) {
  for name in ["Gurung", "Thapa"] { us.record_rice(us.bo, name, us.begnas, "Anadi", 10) }
  bo_id = id_of(us.curator, "bo")
  us.curator.send(Server.people.set_disabled(bo_id, true))
  us.curator.send(Server.leavers.withdraw_household(bo_id, us.begnas, "Gurung"))
  us.curator.send(Server.leavers.remove_all(Seen.of(us.curator.send(Server.leavers.find(bo_id)))))

  // Or else two_worlds would try to withdraw Bo's invitation, and find no call that works.
  us.curator.send(Server.people.invite("Di", "di@example.com", :officer))
  us.curator.send(Server.people.withdraw(id_of(us.curator, "di")))
}

fn collect_anadi(us: Team) {
  _ = us.curator.send(Server.samples.record(us.rice, sample_of("Anadi", us.begnas)))
  _ = us.curator.send(Server.samples.names_in_village(us.rice, us.begnas))
  _ = us.curator.send(Server.variety_details.by_name(us.rice, "Anadi"))
}

// Whatever isn't listed after `except` is refused, including a route that's added later.
const only_for_curators = """
  /_calls/* except /_calls/account/* /_calls/reset/* /_calls/session /_calls/sign_out
  /_calls/crops/list /_calls/villages/list /_calls/households/*
  """

// This is called for each of two officers, on one server.
fn set_up_users(name: Str) -> Customer {
  ((officer, _), (signed_out, _)) = (invited(name), invited("old-{name}"))
  expect signed_out.post("/_calls/sign_out", "").status() == 204
  (curator, (leaver, leaver_id)) = (signed_in("curator"), invited("left-{name}", :curator))
  gone = invited("gone-{name}")
  use_setup(curator, name.size)
  crop_id = curator.send(Server.crops.add("Crop {name.size}"))
  village_id = curator.send(Server.villages.add("Village {name.size}"))
  answers =
    answers_of("{name} family", village_id, crop_id, [("{name} red", 50), ("{name} tall", 70)])
  use_households(officer, answers)
  use_households(leaver, answers)
  use_links(curator, crop_id, "{name} red", "{name} tall")
  sampling = Server.samples.record(crop_id, sample_of("{name} red", village_id))
  curator.send(Server.samples.remove(crop_id, curator.send(sampling)))
  _ = curator.send(sampling)
  _ = curator.send(Server.variety_details.by_name(crop_id, "{name} red"))
  use_removals_and_doubts(curator, gone, "gone-{name}", crop_id, village_id)
  Customer {
    people: [officer],
    staff: [copy curator],
    staff_only: [only_for_curators],
    refused: [(signed_out, "/_calls/account/me")],
    leavers: [(leaver, curator.new_call(Server.people.set_disabled(leaver_id, true)))],
  }
}

// These send the calls that the test can't make up, since they have to match what's saved.
fn use_setup(curator: TestClient, number: Int) {
  (first, second) = ("Spare {number}", "Other {number}")
  village_id = curator.send(Server.villages.add(first))
  _ = curator.send(Server.villages.rename(village_id, Edit.of(first, second)))
  curator.send(Server.villages.remove(Seen.of(villages.Village { id: village_id, name: second })))

  crop = crops.Crop { id: curator.send(Server.crops.add(first)), name: second, lines: Lines {} }
  details = crops.Details { name: first, lines: Lines {} }
  _ = curator.send(Server.crops.update(crop.id, Edit.of(details, crops.Details {
    ..details,
    name: second,
  })))

  curator.send(Server.crops.remove(Seen.of(crop)))

  kept_id = curator.send(Server.crops.add(first))
  for unit in [Unit.acres, :square_meters] {
    moved = crops.Details { name: first, lines: Lines { large_plot: Area { amount: 1, unit } } }
    _ = curator.send(Server.crops.update(kept_id, Edit.of(details, moved)))
    _ = curator.send(Server.crops.update(kept_id, Edit.of(moved, details)))
  }
}

fn use_households(officer: TestClient, answers: Interview) {
  spare = Interview { ..answers, notes: "A spare" }
  id = officer.send(Server.households.record(spare))
  _ = officer.send(Server.households.correct(id, 1, Edit.of(spare, answers)))
  later = Visit { ..answers.visit(), date: day("2027-02-21") }
  officer.send(Server.households.revisit(id, later))
  officer.send(Server.households.remove_latest_visit(seen_household(officer, id)))
  officer.send(Server.households.withdraw(seen_household(officer, id)))
  kept_id = officer.send(Server.households.record(answers))
  officer.send(Server.households.revisit(kept_id, later))
  _ = officer.send(Server.households.one_visit(kept_id, 1))
}

fn use_links(curator: TestClient, crop_id: Str, name: Str, same_as: Str) {
  linking = Server.links.link(seen_proposal(curator, crop_id, name, same_as), "")
  curator.send(Server.links.separate(crop_id, curator.send(linking)))
  _ = curator.send(linking)
}

// Each removal of this officer's interviews leaves a sample in doubt.
fn use_removals_and_doubts(
  curator: TestClient,
  gone: (TestClient, Text),
  name: Str,
  crop_id: Str,
  village_id: Str,
) {
  (officer, id) = gone
  for household in ["{name} first", "{name} second"] {
    answers = answers_of(household, village_id, crop_id, [("{household} rice", 10)])
    _ = officer.send(Server.households.record(answers))
  }

  sample_id =
    curator.send(Server.samples.record(crop_id, sample_of("{name} first rice", village_id)))
  curator.send(Server.people.set_disabled(id, true))
  curator.send(Server.leavers.withdraw_household(id, village_id, "{name} first"))
  curator.send(Server.samples.move(seen_sample(curator, sample_id), "{name} second rice"))
  curator.send(Server.leavers.remove_all(Seen.of(curator.send(Server.leavers.find(id)))))
  curator.send(Server.samples.confirm(seen_sample(curator, sample_id)))
}
