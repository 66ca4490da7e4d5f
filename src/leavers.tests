import tasks
import test_tabs { css }
import server/scenarios { anonymous, becomes_true }
import ./households
import ./main { play }
import ./people { id_of, invited }
import ./results { counts }
import ./team { Team }

const no_such_household = "They have no household of that name in that village."
const has_not_left = "That person isn't disabled, so only they can withdraw their households."

// Returns her id.
fn disable_ann(us: Team) -> Text {
  ann_id = id_of(us.curator, "ann")
  us.curator.send(Server.people.set_disabled(ann_id, true))
  ann_id
}

test "a curator withdraws a household whose officer has left" with scenarios, test_tabs {
  play(() => {
    us = Team.with_kalo()
    us.record_rice(us.bo, "Gurung", us.begnas, "Kalo", 50)
    us.record_rice(us.ann, "Gurung", us.jungu, "Kalo", 30)
    expect counts(us) == ["Rice Kalo 4 380 few_small"]

    tab = us.curator.open_tab("/people")
    expect not tab.is_visible("Withdraw a household")
    tab.click("Disable ann@example.com")
    tab.click("Withdraw a household of ann@example.com")
    tab.type("Village", "Begnas")
    tab.type("The household's name", " gurung ")
    tab.click("Withdraw")
    expect tab.is_visible("The household has been withdrawn.")
    expect counts(us) == ["Rice Kalo 3 180 few_small"]
    expect us.bo.send(Server.households.mine()).size == 2
  })
}

test "a near miss, another village and another officer's household all get the same answer"
    with scenarios {
  play(() => {
    us = Team.with_kalo()
    ann_id = disable_ann(us)
    misses: List<(Text, Text)> = [("Gurun", us.begnas), ("Gurung", us.jungu), ("Rai", us.jungu)]
    for (name, village_id) in misses {
      expect us.curator.send(Server.leavers.withdraw_household(ann_id, village_id, name)) fails e
        and e.message == no_such_household
    }

    expect counts(us) == ["Rice Kalo 2 300 few_small"]
  })
}

test "the form shows no household's name, and says when there's no such household"
    with scenarios, test_tabs {
  play(() => {
    us = Team.with_kalo()
    _ = disable_ann(us)
    tab = us.curator.open_tab("/people")
    tab.click("Withdraw a household of ann@example.com")
    tab.type("Village", "Begnas")
    tab.type("The household's name", "Gurun")
    tab.click("Withdraw")
    expect tab.is_visible(no_such_household) and not tab.received_text().contains("Gurung")

    tab.reload()
    tab.click("Withdraw a household of ann@example.com")
    expect tab.value("The household's name") == ""
  })
}

test "an open form is refused once its officer is enabled, whether the name is there or not"
    with scenarios, test_tabs {
  play(() => {
    us = Team.with_kalo()
    ((cy, _), ann_id) = (invited("cy", :curator), disable_ann(us))
    tab = us.curator.open_tab("/people")
    tab.click("Withdraw a household of ann@example.com")
    cy.send(Server.people.set_disabled(ann_id, false))
    expect becomes_true(15s, () => tab.count(css(".badge", text: "Disabled")) == 0)

    tab.type("Village", "Begnas")
    tab.type("The household's name", each("Gurung", "Nobody"))
    tab.click("Withdraw")
    expect tab.is_visible(has_not_left)
    expect counts(us) == ["Rice Kalo 2 300 few_small"]
  })
}

test "only a curator removes the interviews of someone who has left" with scenarios {
  play(() => {
    us = Team.with_kalo()
    ann_id = disable_ann(us)
    for call in [Server.leavers.withdraw_household(ann_id, us.begnas, "Gurung")] {
      expect us.bo.send(call) fails e and e.kind is :forbidden
      expect anonymous().send(call) fails e and e.kind is :signed_out
    }

    expect counts(us) == ["Rice Kalo 2 300 few_small"]
  })
}

test "of two curators who withdraw the same household at once, one succeeds" with scenarios {
  play(() => {
    us = Team.with_kalo()
    curators = [copy us.curator, invited("cy", :curator).0]
    withdrawing = Server.leavers.withdraw_household(disable_ann(us), us.begnas, "Gurung")
    replies = tasks.map_index(2, i => curators[i].post_call(withdrawing))
    expect replies.count(reply => reply.status() == 200) == 1
    expect counts(us) == ["Rice Kalo 1 100 few_small"]
  })
}
