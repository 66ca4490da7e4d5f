// Recording, correcting and removing return visits, on the server.
import calls { Edit }
import tasks
import server/scenarios { kill, start }
import ../share/interview { Visit }
import ./crops
import ./households
import ./main { play }
import ./readings { counts }
import ./results
import ./team { Team, correct_visit, day, first_visits, seen_household }
import ./variety_details

const out_of_order = "Each visit has to be dated later than the one before."

fn donors_of(us: Team, name: Str) -> List<Text> {
  details = us.curator.send(Server.variety_details.by_name(us.rice, name))
  details.locations.flat_map(it => it.seed_donors)
}

test "only the latest visit counts, and removing it restores the counts" with scenarios {
  play(() => {
    (us, gurung, _) = first_visits()
    [first] = us.ann.send(Server.households.visits_to(gurung)) else panic("there's one")
    us.revisit(us.ann, gurung, [("Kalo", 50), ("Seto", 400)])
    kill()
    start([])
    expect counts(us) == ["Rice Seto 1 400 few_small", "Rice Kalo 2 150 few_small"]
    expect us.curator.send(Server.results.overview()).households == 2
    expect donors_of(us, "Kalo").is_empty() and donors_of(us, "Seto").is_empty()
    expect us.ann.send(Server.households.visits_to(gurung))
      == [first, us.return_visit([("Kalo", 50), ("Seto", 400)])]

    us.ann.send(Server.households.remove_latest_visit(seen_household(us.ann, gurung)))
    expect counts(us) == ["Rice Kalo 2 300 few_small"] and donors_of(us, "Kalo") == ["Gurung"]
    expect donors_of(us, "Seto") fails e and e.kind is :not_found
    expect us.ann.send(
      Server.households.remove_latest_visit(seen_household(us.ann, gurung))
    ) fails e and e.message.starts_with("A household's only visit can't be removed.")
  })
}

test "a household that offers seed is only named for what it grows now" with scenarios {
  play(() => {
    (us, gurung, _) = first_visits()
    offer = Visit { ..us.return_visit([("Seto", 10)]), offers_seed: true }
    us.ann.send(Server.households.revisit(gurung, offer))
    expect donors_of(us, "Seto") == ["Gurung"] and donors_of(us, "Kalo").is_empty()
  })
}

test "a return visit that doesn't fit is refused with the reason" with scenarios {
  play(() => {
    (us, gurung, _) = first_visits()
    good = us.return_visit([("Kalo", 50)])
    var unknown_crop = copy good
    unknown_crop.plots[0].crop_id = "maize"
    mistakes: List<(Visit, Text)> = [
      (Visit { ..good, date: day("2025-11-01") }, out_of_order),
      (Visit { ..good, date: day("2025-10-31") }, out_of_order),
      (Visit { ..good, date: day("2027-03-02") }, "That day hasn't come yet."),
      (Visit { ..good, plots: good.plots + good.plots }, "The same plot was sent twice."),
      (us.return_visit(List.filled(61, ("Kalo", 1))), "Record from 0 to 60 varieties."),
      (us.return_visit([("\u{200b}", 1)]), "Enter a name that can be seen."),
      (unknown_crop, "That crop isn't in the survey."),
    ]
    for (bad, reason) in mistakes {
      expect us.ann.send(Server.households.revisit(gurung, bad)) fails e and e.message == reason
    }

    body = Server.households.revisit(gurung, good).body
    for refused in [`"has_agreed":false,`, ""] {
      reply = us.ann.post("/_calls/households/revisit", body.replace(`"has_agreed":true,`, refused))
      expect reply.status() == 400
    }

    expect us.ann.send(Server.households.one(gurung)).visits == 1
    expect us.ann.post("/_calls/households/revisit", body).status() == 200
  })
}

test "someone else's household is refused in the same words as one that doesn't exist"
    with scenarios {
  play(() => {
    (us, gurung, _) = first_visits()
    us.revisit(us.ann, gurung, [("Kalo", 50)])
    seen = seen_household(us.ann, gurung)
    change = Edit.of(seen.value.answers, seen.value.answers)
    refusal = "That isn't one of your households. It may have been withdrawn."
    for (other, id) in [
      (copy us.bo, copy gurung),
      (copy us.curator, copy gurung),
      (copy us.ann, "x"),
    ] {
      for date in ["2025-10-31", "2026-12-01"] {
        expect us.revisit(other, id, [], date: date) fails e and e.message == refusal
      }

      for number in [2, 3] {
        expect other.send(Server.households.one_visit(id, number)) fails e and e.message == refusal
        expect other.send(Server.households.correct(id, number, change)) fails e
          and e.message == refusal
      }

      expect other.send(Server.households.visits_to(id)) fails e and e.message == refusal
    }

    expect us.bo.send(Server.households.remove_latest_visit(seen)) fails e and e.message == refusal
  })
}

test "a visit that's sent twice is saved once, and a household has at most 30" with scenarios {
  play(() => {
    (us, gurung, _) = first_visits()
    visiting = Server.households.revisit(gurung, us.return_visit([("Kalo", 50)]))
    replies = tasks.map_index(2, _ => us.ann.post_call(visiting))
    expect replies.count(reply => reply.status() == 200) == 1
    expect us.ann.send(Server.households.one(gurung)).visits == 2

    for date in 2..=29 {
      us.revisit(us.ann, gurung, [], date: "2026-11-{date.zero_pad(2)}")
    }

    expect us.revisit(us.ann, gurung, [], date: "2026-11-30") fails e
      and e.message == "A household can have at most 30 visits."
    expect us.ann.send(Server.households.mine()).map(it => (it.visits, it.answers.date))
      == [(30, day("2026-11-29"))]
  })
}

test "a correction keeps the visits in order, and the first with a plot" with scenarios {
  play(() => {
    (us, gurung, _) = first_visits()
    us.revisit(us.ann, gurung, [("Kalo", 50)])
    for (number, date) in [(1, "2026-11-01"), (1, "2026-11-02"), (2, "2025-11-01")] {
      expect correct_visit(us.ann, gurung, number, it => { it.date = day(date) }) fails e
        and e.message == out_of_order
    }

    expect correct_visit(us.ann, gurung, 1, it => it.plots.clear()) fails e
      and e.message == "Record from 1 to 60 varieties."

    answers = us.ann.send(Server.households.one_visit(gurung, 1))
    for number in [Int.min_value(), 0, 3] {
      expect us.ann.send(
        Server.households.correct(gurung, number, Edit.of(answers, answers))
      ) fails e and e.kind is :not_found
    }

    correct_visit(us.ann, gurung, 1, it => { it.plots[0].area.amount = 999 })
    expect counts(us) == ["Rice Kalo 2 150 few_small"]
    correct_visit(us.ann, gurung, 2, it => it.plots.clear())
    expect counts(us) == ["Rice Kalo 1 100 few_small"]
    expect us.ann.send(Server.households.visits_to(gurung))
        .map(it => it.plots.map(plot => plot.area.label()))
      == [["999 m²"], []]
  })
}

test "correcting the name and village in one visit covers them all" with scenarios {
  play(() => {
    (us, gurung, _) = first_visits()
    us.revisit(us.ann, gurung, [("Kalo", 50)])
    correct_visit(us.ann, gurung, each(1, 2), it => {
      it.household = "Ghale"
      it.village_id = us.jungu
    })

    for number in [1, 2] {
      answers = us.ann.send(Server.households.one_visit(gurung, number))
      expect answers.household == "Ghale" and answers.village_id == us.jungu
    }
  })
}

test "a screen from before a visit can't remove that visit, or withdraw the household"
    with scenarios {
  play(() => {
    (us, gurung, _) = first_visits()
    us.revisit(us.ann, gurung, [], date: "2026-05-01")
    seen = seen_household(us.ann, gurung)
    us.revisit(us.ann, gurung, [])
    for call in [Server.households.remove_latest_visit(seen), Server.households.withdraw(seen)] {
      expect us.ann.send(call) fails e and e.code == "changed_elsewhere"
    }

    // Two presses at once remove one visit.
    removing = Server.households.remove_latest_visit(seen_household(us.ann, gurung))
    _ = tasks.map_index(2, _ => us.ann.post_call(removing))
    expect us.ann.send(Server.households.one(gurung)).visits == 2
  })
}

test "a crop that's only in an earlier visit has no households, but can't be removed"
    with scenarios {
  play(() => {
    (us, gurung, rai) = first_visits()
    us.revisit(us.ann, gurung, [])
    expect us.curator.send(Server.results.of_crop(us.rice))?.households == 1
    expect us.curator.send(Server.variety_details.by_name(us.rice, "Kalo")).crop_households == 1
    us.revisit(us.bo, rai, [])
    expect counts(us).is_empty()

    removing = Server.crops.remove(calls.Seen.of(us.curator.send(Server.crops.list())[1]))
    expect us.curator.send(removing) fails e
      and e.message == "That crop can't be removed, since the survey has records of it."
    us.ann.send(Server.households.withdraw(seen_household(us.ann, gurung)))
    us.bo.send(Server.households.withdraw(seen_household(us.bo, rai)))
    expect us.curator.send(removing) succeeds
  })
}
