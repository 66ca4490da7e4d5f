import tasks
import test_tabs { css }
import server/scenarios
import ./account { signed_in }
import ./households
import ./links
import ./main { play }
import ./samples
import ./team { Team, answers_of, link_rice, sample_of }
import ./villages

test "a curator adds a crop once, moves its lines and removes it" with scenarios, test_tabs {
  play(() => {
    tab = signed_in("curator").open_tab("/setup")
    for name in ["Rice", "RICE"] {
      tab.type("New crop", name)
      tab.click("Add crop")
    }

    expect tab.is_visible("That crop is already in the survey.")
    expect tab.texts(css("#crops li small")) == ["Many from 5 households, large from 0.1 ha"]

    tab.click("Edit Rice")
    tab.type("Many households is at least", "1")
    tab.type("A large plot is at least", "0.5")
    tab.type("Unit", "Acres")
    tab.click("Save")
    expect tab.is_visible("Enter a number from 2 to 100,000.")
    tab.type("Many households is at least", "8")
    tab.click("Save")
    expect tab.texts(css("#crops li small")) == ["Many from 8 households, large from 0.5 ac"]

    tab.click("Remove Rice")
    tab.click("Remove")
    expect tab.count(css("#crops li")) == 0
  })
}

test "once its households have withdrawn, a sample or a link still keeps a crop" with scenarios {
  play(() => {
    us = Team()
    answers = answers_of("Rai", us.begnas, us.rice, [("Anadi", 1), ("Ekle", 1)])
    id = us.ann.send(Server.households.record(answers))
    sample_id = us.curator.send(Server.samples.record(us.rice, sample_of("Ekle", us.begnas)))
    link_id = link_rice(us, "Anadi", "Ekle")
    us.ann.send(Server.households.withdraw(Seen.of(households.Household {
      id,
      answers,
      visits: 1,
    })))

    rice = Seen.of(us.curator.send(Server.crops.list())[1])
    begnas = Seen.of(us.curator.send(Server.villages.list())[0])
    expect us.curator.send(Server.villages.remove(begnas)) fails e
      and e.message == "That village can't be removed, since the survey has records from it."

    undoing = [Server.samples.remove(us.rice, sample_id), Server.links.separate(us.rice, link_id)]
    first = each(0, 1)
    for undo in [copy undoing[first], copy undoing[1 - first]] {
      expect us.curator.send(Server.crops.remove(rice)) fails e
        and e.message == "That crop can't be removed, since the survey has records of it."
      us.curator.send(undo)
    }

    us.curator.send(Server.crops.remove(rice))
    us.curator.send(Server.villages.remove(begnas))
  })
}

test "of an interview and its village's removal at once, just one is saved" with scenarios {
  play(() => {
    us = Team()
    begnas = Seen.of(us.curator.send(Server.villages.list())[0])
    replies = simulate(only: [], () => tasks.map_index(2, i => if i == 0 {
      us.ann.post_call(Server.households.record(us.gurungs()))
    } else {
      us.curator.post_call(Server.villages.remove(begnas))
    }))

    expect replies.count(reply => reply.status() == 400) == 1
    is_recorded = us.ann.send(Server.households.mine()).size == 1
    expect us.ann.send(Server.villages.list()).has(begnas.value) == is_recorded
  })
}
