import calls { Edit }
import test_tabs
import server/scenarios
import ../share/boxes { Lines }
import ./account
import ./crops { Details }
import ./households
import ./main { play }
import ./people
import ./results { counts }
import ./team { Team, answers_of, invalid_field, refusal_of }
import ./villages

test "a name with nothing to see is refused, wherever it's entered" with scenarios {
  play(() => {
    us = Team()
    blank = each("\u{200b}", "\u{200e} \u{200d}", "\u{3164}")
    id = us.ann.send(Server.households.record(us.gurungs()))
    rice = Details { name: "Rice", lines: Lines {} }
    var replies = [
      us.curator.post_call(Server.crops.add(blank)),
      us.curator.post_call(Server.crops.update(us.rice, Edit.of(rice, Details {
        ..rice,
        name: blank,
      }))),
      us.curator.post_call(Server.villages.add(blank)),
      us.curator.post_call(Server.villages.rename(us.jungu, Edit.of("Jungu", blank))),
      us.curator.post_call(Server.people.invite(blank, "cy@example.com", :officer)),
      us.ann.post_call(Server.account.rename(Edit.of("ann", blank))),
    ].map(reply => reply.status())

    for (household, name) in [(blank, "Ekle"), ("Rai", blank)] {
      answers = answers_of(household, us.jungu, us.rice, [(name, 1)])
      replies.push(us.bo.post_call(Server.households.record(answers)).status())
      replies.push(
        us.ann.post_call(Server.households.correct(id, 1, Edit.of(us.gurungs(), answers))).status()
      )
    }

    expect replies == List.filled(10, 400)
  })
}

const hidden = "This name has a hidden character. Type it again."

test "a hidden character doesn't make a second variety" with scenarios {
  play(() => {
    us = Team.with_kalo()
    for name in ["Ka\u{0}lo", "Ka\u{7}lo", "Ka\u{7f}lo", "\u{0}"] {
      expect refusal_of(() => us.record_rice(us.ann, "Thapa", us.jungu, name, 50))
        == "plots[0].name: {hidden}"
    }

    expect counts(us) == ["Rice Kalo 2 300 few_small"]
  })
}

test "a tab in a name is still a space" with scenarios {
  play(() => {
    us = Team()
    us.record_rice(us.ann, "Gurung", us.begnas, "Jetho Budho", 200)
    us.record_rice(us.bo, "Rai", us.jungu, "Jetho\tBudho", 100)
    expect counts(us) == ["Rice Jetho Budho 2 300 few_small"]
  })
}

test "the form says which name has a hidden character" with scenarios, test_tabs {
  play(() => {
    us = Team()
    tab = us.ann.open_tab(
      "/households/{us.ann.send(Server.households.record(us.gurungs()))}/visits/1"
    )
    field = each("Household", "Local name")
    tab.type(field, "Ka\u{7}lo")
    tab.click("Save corrections")
    expect invalid_field(tab) == field and tab.is_visible(hidden)
  })
}
