import tasks
import test_tabs { css }
import server/scenarios { anonymous, becomes_true, wait }
import ./account { signed_in }
import ./households
import ./local_names
import ./main { play }
import ./people { id_of, invited }
import ./readings { changes_of, counts, trends_of }
import ./results
import ./samples
import ./team { Team, correct_visit, first_visits, link_rice, sample_of }

const no_such_household = "They have no household of that name in that village."
const has_not_left = "That person isn't disabled, so only they can withdraw their households."

// Returns her id.
fn disable_ann(us: Team) -> Text {
  ann_id = id_of(us.curator, "ann")
  us.curator.send(Server.people.set_disabled(ann_id, true))
  ann_id
}

test "a curator withdraws a household whose officer has left" with scenarios, test_tabs {
  play(() => {
    (us, _, _) = first_visits(offers_seed: false)
    us.record_rice(us.bo, "Gurung", us.begnas, "Kalo", 50)
    us.record_rice(us.ann, "Gurung", us.jungu, "Kalo", 30)
    expect counts(us) == ["Rice Kalo 4 380 few_small"]

    tab = us.curator.open_tab("/people")
    expect not tab.is_visible("Withdraw a household")
    tab.click("Disable ann@example.com")
    tab.click("Withdraw a household of ann@example.com")
    tab.type("Village", "Begnas")
    tab.type("The household's name", " gurung ")
    tab.click("Withdraw")
    expect tab.is_visible("The household has been withdrawn.")
    expect counts(us) == ["Rice Kalo 3 180 few_small"]
    expect us.bo.send(Server.households.mine()).size == 2
  })
}

test "a near miss, another village and another officer's household all get the same answer"
    with scenarios {
  play(() => {
    (us, _, _) = first_visits(offers_seed: false)
    ann_id = disable_ann(us)
    misses: List<(Text, Text)> = [("Gurun", us.begnas), ("Gurung", us.jungu), ("Rai", us.jungu)]
    for (name, village_id) in misses {
      expect us.curator.send(Server.leavers.withdraw_household(ann_id, village_id, name)) fails e
        and e.message == no_such_household
    }

    expect counts(us) == ["Rice Kalo 2 300 few_small"]
  })
}

test "the form shows no household's name, and says when there's no such household"
    with scenarios, test_tabs {
  play(() => {
    (us, _, _) = first_visits(offers_seed: false)
    _ = disable_ann(us)
    tab = us.curator.open_tab("/people")
    tab.click("Withdraw a household of ann@example.com")
    tab.type("Village", "Begnas")
    tab.type("The household's name", "Gurun")
    tab.click("Withdraw")
    expect tab.is_visible(no_such_household) and not tab.received_text().contains("Gurung")

    tab.reload()
    tab.click("Withdraw a household of ann@example.com")
    expect tab.value("The household's name") == ""
  })
}

test "an open form is refused once its officer is enabled, whether the name is there or not"
    with scenarios, test_tabs {
  play(() => {
    (us, _, _) = first_visits(offers_seed: false)
    ((cy, _), ann_id) = (invited("cy", :curator), disable_ann(us))
    tab = us.curator.open_tab("/people")
    tab.click("Withdraw a household of ann@example.com")
    cy.send(Server.people.set_disabled(ann_id, false))
    expect becomes_true(15s, () => tab.count(css(".badge", text: "Disabled")) == 0)

    tab.type("Village", "Begnas")
    tab.type("The household's name", each("Gurung", "Nobody"))
    tab.click("Withdraw")
    expect tab.is_visible(has_not_left)
    expect counts(us) == ["Rice Kalo 2 300 few_small"]
  })
}

test "only a curator removes the interviews of someone who has left" with scenarios {
  play(() => {
    (us, _, _) = first_visits(offers_seed: false)
    ann_id = disable_ann(us)
    expect us.bo.send(Server.leavers.find(ann_id)) fails e and e.kind is :forbidden
    removals = [
      Server.leavers.withdraw_household(ann_id, us.begnas, "Gurung"),
      Server.leavers.remove_all(Seen.of(Leaver { id: ann_id, households: 1 })),
    ]
    for call in removals {
      expect us.bo.send(call) fails e and e.kind is :forbidden
      expect anonymous().send(call) fails e and e.kind is :signed_out
    }

    expect counts(us) == ["Rice Kalo 2 300 few_small"]
  })
}

test "of two curators who withdraw the same household at once, one succeeds" with scenarios {
  play(() => {
    (us, _, _) = first_visits(offers_seed: false)
    curators = [copy us.curator, invited("cy", :curator).0]
    withdrawing = Server.leavers.withdraw_household(disable_ann(us), us.begnas, "Gurung")
    replies = tasks.map_index(2, i => curators[i].post_call(withdrawing))
    expect replies.count(reply => reply.status() == 200) == 1
    expect counts(us) == ["Rice Kalo 1 100 few_small"]
  })
}

test "a curator is shown how many interviews someone has, and removes them for good"
    with scenarios, test_tabs {
  play(() => {
    (us, _, _) = first_visits(offers_seed: false)
    us.record_rice(us.ann, "Magar", us.begnas, "Seto", 40)
    _ = link_rice(us, "Seto", "Kalo")
    _ = us.curator.send(Server.samples.record(us.rice, sample_of("Seto", us.begnas)))
    _ = disable_ann(us)

    tab = us.curator.open_tab("/people")
    tab.click("Remove all the interviews of ann@example.com")
    tab.click("Cancel")
    expect counts(us) == ["Rice Kalo 3 340 few_small"]
    tab.click("Remove all the interviews of ann@example.com")
    expect tab.is_visible("Remove ann's 2 households?")
    tab.click("Remove them all")
    expect counts(us) == ["Rice Kalo 1 100 few_small"]
    expect us.curator.send(Server.local_names.book(us.rice))?.links.size == 1
    expect us.curator.send(Server.samples.list()).size == 1

    tab.click("Remove all the interviews of ann@example.com")
    expect tab.is_visible("ann has no interviews.")
    tab.click("Enable ann@example.com")
    expect signed_in("ann").send(Server.households.mine()).is_empty()
  })
}

test "removing them all is refused once their officer is enabled, whatever number is sent"
    with scenarios, test_tabs {
  play(() => {
    (us, _, _) = first_visits(offers_seed: false)
    ((cy, _), ann_id) = (invited("cy", :curator), disable_ann(us))
    tab = us.curator.open_tab("/people")
    tab.click("Remove all the interviews of ann@example.com")
    tab.set_network(:late_request(5s))
    tab.click("Remove them all")
    cy.send(Server.people.set_disabled(ann_id, false))
    wait(6s)
    expect tab.is_visible(has_not_left)

    expect cy.send(Server.leavers.find(ann_id)) fails e and e.message == has_not_left
    guess = Seen.of(Leaver { id: ann_id, households: 7 })
    expect cy.send(Server.leavers.remove_all(guess)) fails e and e.message == has_not_left
    expect counts(us) == ["Rice Kalo 2 300 few_small"]
  })
}

test "removing them all is refused if there are more than the curator was shown" with scenarios {
  play(() => {
    (us, _, _) = first_visits(offers_seed: false)
    shown = us.curator.send(Server.leavers.find(disable_ann(us)))
    us.curator.send(Server.people.set_disabled(shown.id, false))
    us.record_rice(signed_in("ann"), "Magar", us.begnas, "Kalo", 40)
    _ = disable_ann(us)
    expect us.curator.send(Server.leavers.remove_all(Seen.of(shown))) fails e
      and e.code == "changed_elsewhere"
    expect counts(us) == ["Rice Kalo 3 340 few_small"]
  })
}

test "if one curator enables someone as another removes their interviews, all go or none do"
    with scenarios {
  play(() => {
    (us, _, _) = first_visits(offers_seed: false)
    us.record_rice(us.ann, "Magar", us.begnas, "Kalo", 40)
    curators = [copy us.curator, invited("cy", :curator).0]
    shown = us.curator.send(Server.leavers.find(disable_ann(us)))
    sent = [Server.leavers.remove_all(Seen.of(shown)), Server.people.set_disabled(shown.id, false)]
    first = each(0, 1)
    replies = tasks.map_index(2, i => curators[i].post_call(sent[(first + i) % 2]))
    was_removed = replies[first].status() == 200
    expect signed_in("ann").send(Server.households.mine()).size == if was_removed { 0 } else { 2 }
  })
}

// test/false_interviews.sh has results that really are too large.
test "a curator whose results won't load can still get to People and remove the interviews"
    with scenarios, test_tabs {
  play(() => {
    (us, _, _) = first_visits(offers_seed: false)
    _ = disable_ann(us)
    tab = us.curator.open_tab("/account")
    tab.set_network(:lost_request(1_000), only: "results/overview")
    tab.visit(each("/", "/collect"))
    expect becomes_true(2m, () => tab.is_visible("Back to the survey"))
    tab.click("People")
    tab.click("Remove all the interviews of ann@example.com")
    tab.click("Remove them all")
    expect counts(us) == ["Rice Kalo 1 100 few_small"]
  })
}

test "a revisited household counts once for its officer, and goes with all its visits"
    with scenarios, test_tabs {
  play(() => {
    (us, gurung, _) = first_visits()
    us.revisit(us.ann, gurung, [("Seto", 80)], date: "2026-05-01")
    us.revisit(us.ann, gurung, [("Kalo", 60)])
    expect trends_of(us) == ["Rice Kalo 2 160 few_small, 1 to 1"]
    expect changes_of(us) == ["1 of 2", "Rice Seto (Begnas)"]
    correct_visit(us.ann, gurung, 3, it => { it.village_id = us.jungu })

    // Nobody can revisit them now, and their latest visit goes on counting.
    ann_id = disable_ann(us)
    expect us.revisit(us.ann, gurung, [], date: "2026-12-01") fails e and e.kind is :signed_out
    expect us.revisit(us.curator, gurung, [], date: "2026-12-01") fails e and e.kind is :not_found
    expect trends_of(us) == ["Rice Kalo 2 160 few_small, 1 to 1"]
    expect changes_of(us) == ["1 of 2", "Rice Seto (Jungu)"]
    expect us.curator.send(Server.results.overview()).varieties[0].villages.map(it => it.name)
      == ["Jungu"]

    tab = us.curator.open_tab("/people")
    tab.click("Remove all the interviews of ann@example.com")
    expect tab.is_visible("Remove ann's 1 household?")
    if each(false, true) {
      tab.click("Remove them all")
    } else {
      us.curator.send(Server.leavers.withdraw_household(ann_id, us.jungu, "Gurung"))
    }

    expect trends_of(us) == ["Rice Kalo 1 100 few_small, 0 to 0"] and changes_of(us) == ["0 of 1"]
  })
}
