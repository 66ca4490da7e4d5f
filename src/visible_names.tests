import calls { Edit }
import server/scenarios
import ../share/boxes { Lines }
import ./account
import ./crops { Details }
import ./households
import ./main { play }
import ./people
import ./team { Team, answers_of }
import ./villages

test "a name with nothing to see is refused, wherever it's entered" with scenarios {
  play(() => {
    us = Team()
    blank = each("\u{200b}", "\u{200e} \u{200d}", "\u{3164}")
    id = us.ann.send(Server.households.record(us.gurungs()))
    rice = Details { name: "Rice", lines: Lines {} }
    var replies = [
      us.curator.post_call(Server.crops.add(blank)),
      us.curator.post_call(Server.crops.update(us.rice, Edit.of(rice, Details {
        ..rice,
        name: blank,
      }))),
      us.curator.post_call(Server.villages.add(blank)),
      us.curator.post_call(Server.villages.rename(us.jungu, Edit.of("Jungu", blank))),
      us.curator.post_call(Server.people.invite(blank, "cy@example.com", :officer)),
      us.ann.post_call(Server.account.rename(Edit.of("ann", blank))),
    ].map(reply => reply.status())

    for (household, name) in [(blank, "Ekle"), ("Rai", blank)] {
      answers = answers_of(household, us.jungu, us.rice, [(name, 1)])
      replies.push(us.bo.post_call(Server.households.record(answers)).status())
      replies.push(
        us.ann.post_call(Server.households.correct(id, 1, Edit.of(us.gurungs(), answers))).status()
      )
    }

    expect replies == List.filled(10, 400)
  })
}
