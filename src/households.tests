import tasks
import server/scenarios { anonymous, kill, start, wait }
import ./crops
import ./main { play }
import ./readings { counts }
import ./team { Team, answers_of, day, first_visits }
import ./villages

test "an officer sees, corrects and withdraws only their own households" with scenarios {
  play(() => {
    us = Team()
    id = us.ann.send(Server.households.record(us.gurungs()))
    seen = us.ann.send(Server.households.one(id))
    change = Edit.of(seen.answers, Interview { ..seen.answers, notes: "By the well" })
    for other in [copy us.bo, copy us.curator] {
      expect other.send(Server.households.mine()).is_empty()
      expect other.send(Server.households.one(id)) fails e and e.kind is :not_found
      expect other.send(Server.households.correct(id, 1, change)) fails e and e.kind is :not_found
      expect other.send(Server.households.withdraw(Seen.of(seen))) fails e and e.kind is :not_found
    }

    expect anonymous().send(Server.households.one(id)) fails e and e.kind is :signed_out
    expect us.ann.send(Server.households.correct(id, 1, change)).notes == "By the well"

    // A screen from before that correction can't withdraw the household unread.
    expect us.ann.send(Server.households.withdraw(Seen.of(seen))) fails e
      and e.code == "changed_elsewhere"
    us.ann.send(Server.households.withdraw(Seen.of(us.ann.send(Server.households.one(id)))))
    expect us.ann.send(Server.households.mine()).is_empty()
  })
}

test "the server refuses a household that hasn't agreed" with scenarios {
  play(() => {
    us = Team()
    body = Server.households.record(us.gurungs()).body
    for refused in [`"has_agreed":false,`, ""] {
      reply = us.ann.post("/_calls/households/record", body.replace(`"has_agreed":true,`, refused))
      expect reply.status() == 400
    }

    expect us.ann.send(Server.households.mine()).is_empty()
    expect us.ann.post("/_calls/households/record", body).status() == 200
  })
}

test "an interview that doesn't fit is refused with the reason, whether it's new or corrected"
    with scenarios {
  play(() => {
    us = Team()
    good = us.gurungs()
    id = us.ann.send(Server.households.record(good))
    _ = us.ann.send(Server.households.record(Interview { ..good, household: "Thapa" }))
    var unknown_crop = copy good
    unknown_crop.plots[0].crop_id = "maize"
    mistakes: List<(Interview, Text)> = [
      (Interview { ..good, date: day("2027-03-02") }, "That day hasn't come yet."),
      (Interview { ..good, village_id: "nowhere" }, "That village isn't in the survey."),
      (Interview { ..good, plots: [] }, "Record from 1 to 60 varieties."),
      (Interview { ..good, plots: good.plots + good.plots }, "The same plot was sent twice."),
      (Interview { ..good, household: " thapa" }, "You've already recorded that name"),
      (unknown_crop, "That crop isn't in the survey."),
    ]

    for (bad, reason) in mistakes {
      expect us.ann.send(Server.households.record(bad)) fails e and e.message.starts_with(reason)
      expect us.ann.send(Server.households.correct(id, 1, Edit.of(good, bad))) fails e
        and e.message.starts_with(reason)
    }
  })
}

test "an interview may have 60 plots, but not 61" with scenarios {
  play(() => {
    us = Team()
    grown: List<(Str, Int)> = List.filled(61, ("Anadi", 10))
    too_many = answers_of("Gurung", us.begnas, us.rice, grown)
    expect us.ann.send(Server.households.record(too_many)) fails e
      and e.message == "Record from 1 to 60 varieties."
    _ = us.ann.send(Server.households.record(answers_of("Gurung", us.begnas, us.rice, grown[1..])))
    expect counts(us) == ["Rice Anadi 1 600 few_small"]
  })
}

// A scene starts just after 09:00 UTC on March 1, and March 2 first begins at 10:00 UTC.
test "an interview can be dated any day that has begun somewhere" with scenarios {
  play(() => {
    us = Team()
    recording = Server.households.record(Interview { ..us.gurungs(), date: day("2027-03-02") })
    wait(58m)
    expect us.ann.send(recording) fails e and e.message == "That day hasn't come yet."
    wait(2m)
    expect us.ann.send(recording) succeeds
  })
}

// Khmer and Thai keyboards put U+200B between words, and pasted text often has U+200E around it.
test "names that differ only in invisible characters are the same name" with scenarios {
  play(() => {
    us = Team()
    _ = us.ann.send(Server.households.record(us.gurungs()))
    pasted = answers_of("\u{200e}Gurung", us.begnas, us.rice, [("Anadi", 1), ("Ana\u{200b}di", 2)])
    _ = us.bo.send(Server.households.record(pasted))
    expect counts(us) == ["Rice Anadi 2 303 few_small"]
    expect us.ann.send(Server.households.record(pasted)) fails e
      and e.message.starts_with("You've already recorded that name")
  })
}

test "households in different villages may have the same name" with scenarios {
  play(() => {
    us = Team()
    for village_id in [copy us.begnas, copy us.jungu] {
      _ = us.ann.send(Server.households.record(Interview { ..us.gurungs(), village_id }))
    }

    expect counts(us) == ["Rice Anadi 2 600 few_small"]
  })
}

test "a household is saved once, though it's sent three times at once and again after a crash"
    with scenarios {
  play(() => {
    us = Team()
    recording = Server.households.record(us.gurungs())
    replies = tasks.map_index(3, _ => us.ann.post_call(recording))
    expect replies.count(reply => reply.status() == 200) == 1

    same_call = us.bo.with_header("idempotency-key", "k1")
    id = same_call.send(recording)
    kill()
    start([])
    expect same_call.send(recording) == id
    expect us.bo.send(Server.households.mine()).size == 1
  })
}

test "a crop or a village stays while an interview refers to it" with scenarios {
  play(() => {
    us = Team()
    _ = us.ann.send(Server.households.record(us.gurungs()))
    rice = Seen.of(us.curator.send(Server.crops.list())[1])
    begnas = Seen.of(us.curator.send(Server.villages.list())[0])
    expect us.curator.send(Server.crops.remove(rice)) fails e
      and e.message == "That crop can't be removed, since the survey has records of it."
    expect us.curator.send(Server.villages.remove(begnas)) fails e
      and e.message == "That village can't be removed, since the survey has records from it."
  })
}

test "a form offers every crop and village, but only its own officer's names" with scenarios {
  play(() => {
    (us, _, _) = first_visits()
    us.record_rice(us.bo, "Thapa", us.jungu, "Seto", 10)
    offered = us.ann.send(Server.households.choices())
    expect offered.crops.map(it => Text(it.name)) == ["Beans", "Rice"]
    expect offered.villages.map(it => Text(it.name)) == ["Begnas", "Jungu"]
    expect offered.earlier_names == [CropName { crop_id: us.rice, name: "Kalo" }]
    expect us.curator.send(Server.households.choices()).earlier_names.is_empty()
    expect anonymous().send(Server.households.choices()) fails e and e.kind is :signed_out
  })
}
