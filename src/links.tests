import tasks
import server/scenarios { TestClient, anonymous, kill, start }
import ./households
import ./main { play }
import ./people { invited }
import ./local_names
import ./readings { counts }
import ./suggestions
import ./team { Team, answers_of, link_rice, seen_proposal }

test "linked names count each household once, and separating them restores the counts"
    with scenarios {
  play(() => {
    us = Team.after_survey()
    original = counts(us)
    id = link_rice(us, "Aanadi", "Anadi")
    kill()
    start([])
    expect counts(us) == [
      "Beans Kalo 1 20 few_small",
      "Rice Kalo 1 150 few_small",
      "Rice Ekle 1 3000 few_large",
      "Rice Anadi 5 1450 many_small",
      "Rice Mansuli 5 15000 many_large",
    ]

    us.curator.send(Server.links.separate(us.rice, id))
    expect counts(us) == original
    expect us.curator.send(Server.links.separate(us.rice, id)) fails e
      and e.message == "Those names have already been separated."
  })
}

test "separating keeps the other links, and the interviews that came meanwhile" with scenarios {
  play(() => {
    us = Team.after_survey()
    first = link_rice(us, "Aanadi", "Anadi")
    _ = link_rice(us, "Kalo", "Aanadi")
    _ = us.bo.send(Server.households.record(answers_of("Rai", us.jungu, us.rice, [("Kalo", 7)])))
    expect counts(us).has("Rice Anadi 6 1607 many_small")

    us.curator.send(Server.links.separate(us.rice, first))
    expect counts(us)[..3]
      == ["Beans Kalo 1 20 few_small", "Rice Anadi 3 1000 few_small", "Rice Aanadi 4 607 few_small"]
  })
}

test "only a curator links or separates names" with scenarios {
  play(() => {
    us = Team.after_survey()
    separating = Server.links.separate(us.rice, link_rice(us, "Aanadi", "Anadi"))
    linking = Server.links.link(seen_proposal(us.curator, us.rice, "Kalo", "Ekle"), "")
    expect us.ann.send(linking) fails e and e.kind is :forbidden
    expect us.ann.send(separating) fails e and e.kind is :forbidden
    expect anonymous().send(linking) fails e and e.kind is :signed_out
  })
}

test "a name can't be linked to itself, or to one of another crop" with scenarios {
  play(() => {
    us = Team.after_survey()
    expect link_rice(us, "ANADI", "Anadi") fails e and e.message.contains("already counted as one")
    pair = Pair { crop_id: us.beans, name: "Kalo", same_as: "Ekle" }
    forged = Seen.of(Proposal { pair, name_keys: ["ekle", "kalo"] })
    expect us.curator.send(Server.links.link(forged, "")) fails e
      and e.message == "No household reports the name Ekle for Beans."
  })
}

test "a link is refused if it would bring in a name that the curator wasn't shown" with scenarios {
  play(() => {
    us = Team.after_survey()
    seen = seen_proposal(us.curator, us.rice, "Kalo", "Ekle")
    _ = link_rice(us, "Ekle", "Mansuli")
    expect us.curator.send(Server.links.link(seen, "")) fails e and e.code == "changed_elsewhere"
  })
}

test "of two curators who link the same names at once, one succeeds" with scenarios {
  play(() => {
    us = Team.after_survey()
    curators = [copy us.curator, invited("cy", :curator).0]
    seen = [
      seen_proposal(curators[0], us.rice, "Kalo", "Ekle"),
      seen_proposal(curators[1], us.rice, "Ekle", "Kalo"),
    ]
    replies = tasks.map_index(2, i => curators[i].post_call(Server.links.link(seen[i], "")))
    expect replies.count(reply => reply.status() == 200) == 1
  })
}

test "a link is saved once, even if the server crashes or its disk fails" with scenarios {
  set_time_limit(2m)
  play(() => {
    us = Team.after_survey()
    original = counts(us)
    linking = Server.links.link(seen_proposal(us.curator, us.rice, "Kalo", "Ekle"), "")
    same_call = us.curator.with_header("idempotency-key", "first-link")
    _ = simulate(() => same_call.post_call(linking))
    us.curator.send(Server.links.separate(us.rice, same_call.send(linking)))
    expect counts(us) == original
  })
}

test "names can still be linked after their only household has withdrawn" with scenarios {
  play(() => {
    us = Team()
    answers = answers_of("Rai", us.jungu, us.rice, [("A", 1), ("B", 1), ("C", 1), ("D", 1)])
    id = us.ann.send(Server.households.record(answers))
    _ = (link_rice(us, "A", "B"), link_rice(us, "C", "D"))
    us.ann.send(Server.households.withdraw(Seen.of(us.ann.send(Server.households.one(id)))))
    _ = link_rice(us, "A", "C")
    expect counts(us).is_empty()
    _ = us.ann.send(Server.households.record(answers))
    expect counts(us) == ["Rice D 1 4 few_small"]
  })
}

test "names that were marked as not the same can still be linked by hand" with scenarios {
  play(() => {
    us = Team.after_survey()
    us.curator.send(Server.suggestions.dismiss(Pair {
      crop_id: us.rice,
      name: "ANADI",
      same_as: "aanadi",
    }))

    expect us.curator.send(Server.local_names.book(us.rice))?.suggested.size == 0
    _ = link_rice(us, "Aanadi", "Anadi")
    expect counts(us).has("Rice Anadi 5 1450 many_small")
  })
}
