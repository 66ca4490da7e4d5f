import calls { Edit }
import test_tabs
import server/scenarios { Reply }
import ../share/boxes { Lines }
import ./account
import ./crops { Details }
import ./households
import ./main { play }
import ./people
import ./readings { counts, invalid_field, refusal_of }
import ./samples
import ./team { Team, answers_of, first_visits, link_rice, sample_of }
import ./villages

const unseen = "Enter a name that can be seen."
const hidden = "This name has a hidden character. Type it again."

test "a name with nothing to see or a hidden character is refused, wherever it's entered"
    with scenarios {
  play(() => {
    us = Team()
    (bad, reason) = each(
      ("\u{200b}", unseen),
      ("\u{200e} \u{200d}", unseen),
      ("\u{3164}", unseen),
      ("Ka\u{7}lo", hidden),
      ("\u{0}", hidden),
    )
    id = us.ann.send(Server.households.record(us.gurungs()))
    rice = Details { name: "Rice", lines: Lines {} }
    var replies: List<Reply> = [
      us.curator.post_call(Server.crops.add(bad)),
      us.curator.post_call(Server.crops.update(us.rice, Edit.of(rice, Details {
        ..rice,
        name: bad,
      }))),
      us.curator.post_call(Server.villages.add(bad)),
      us.curator.post_call(Server.villages.rename(us.jungu, Edit.of("Jungu", bad))),
      us.curator.post_call(Server.people.invite(bad, "cy@example.com", :officer)),
      us.ann.post_call(Server.account.rename(Edit.of("ann", bad))),
      us.ann.post_call(
        Server.households.revisit(id, us.return_visit([(bad, 1)], date: "2027-03-01"))
      ),
    ]

    for (household, name) in [(bad, "Ekle"), ("Rai", bad)] {
      answers = answers_of(household, us.jungu, us.rice, [(name, 1)])
      replies.push(us.bo.post_call(Server.households.record(answers)))
      replies.push(
        us.ann.post_call(Server.households.correct(id, 1, Edit.of(us.gurungs(), answers)))
      )
    }

    expect replies.map(it => it.status()) == List.filled(11, 400)
    expect replies.all(it => it.text_at("message") == reason)
  })
}

test "a hidden character doesn't make a second variety" with scenarios {
  play(() => {
    (us, _, _) = first_visits(offers_seed: false)
    for name in ["Ka\u{0}lo", "Ka\u{7}lo", "Ka\u{7f}lo", "\u{0}"] {
      expect refusal_of(() => us.record_rice(us.ann, "Thapa", us.jungu, name, 50))
        == "plots[0].name: {hidden}"
    }

    expect counts(us) == ["Rice Kalo 2 300 few_small"]
  })
}

test "a tab in a name is still a space" with scenarios {
  play(() => {
    us = Team()
    us.record_rice(us.ann, "Gurung", us.begnas, "Jetho Budho", 200)
    us.record_rice(us.bo, "Rai", us.jungu, "Jetho\tBudho", 100)
    expect counts(us) == ["Rice Jetho Budho 2 300 few_small"]
  })
}

test "the form says which name has a hidden character" with scenarios, test_tabs {
  play(() => {
    us = Team()
    tab = us.ann.open_tab(
      "/households/{us.ann.send(Server.households.record(us.gurungs()))}/visits/1"
    )
    field = each("Household", "Local name")
    tab.type(field, "Ka\u{7}lo")
    tab.click("Save corrections")
    expect invalid_field(tab) == field and tab.is_visible(hidden)
  })
}

test "just the control characters that aren't spaces are hidden, wherever they are in a name" {
  spaces = [0x9, 0xa, 0xb, 0xc, 0xd, 0x85]
  for code in 0..0x300 {
    letter = Char.of(code) else panic("that's a character")
    is_hidden = (code < 0x20 or 0x7f <= code < 0xa0) and not spaces.has(code)
    for name in ["{letter}Kalo", "Ka{letter}lo", "Kalo{letter}"] {
      expect refusal_of(() => check(name, "name")) == if is_hidden { "name: {hidden}" } else { "" }
    }
  }
}

test "a link or a sample can't bring in a name with a hidden character" with scenarios {
  play(() => {
    (us, _, _) = first_visits(offers_seed: false)
    expect link_rice(us, "Ka\u{0}lo", "Kalo") fails e and e.kind is :invalid
    expect us.curator.send(
      Server.samples.record(us.rice, sample_of("Ka\u{0}lo", us.begnas))
    ) fails e and e.kind is :invalid
  })
}
