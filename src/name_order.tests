// Whatever is listed by name is in alphabetical order, ignoring capitals and accents.
import calls { Edit }
import test_tabs { css }
import server/scenarios
import ../share/interview { Interview, Plot }
import ./households
import ./main { play }
import ./people { invited }
import ./readings { rows_of }
import ./team { Team, first_visits, link_rice, seen_household }
import ./villages
import ./crops
import ./results
import ./variety_details
import ./local_names
import ./samples
import ./changes
import ./account

fn first_cells(rows: [Text]) -> List<Text> { rows.map(row => Text(row.cut_text(" | ").0)) }

test "villages are in order on a variety's screen, on Villages and for an officer"
    with scenarios, test_tabs {
  play(() => {
    us = Team()
    for name in ["Zamora", "de Kuil", "Ávila"] {
      us.record_rice(us.ann, "Thapa", us.curator.send(Server.villages.add(name)), "Seto", 5)
    }

    tab = us.curator.open_tab("/boxes/{us.rice}/variety?name=Seto")
    expect first_cells(rows_of(tab)) == ["Ávila", "de Kuil", "Zamora"]
    tab.click("Villages")
    expect tab.texts(css(".stops h2")) == ["Ávila", "de Kuil", "Zamora"]

    form = us.ann.open_tab("/households/new")
    form.click("The household agrees to take part")
    for i, name in ["Choose…", "Ávila", "Begnas", "de Kuil", "Jungu", "Zamora"] {
      expect form.count(css("option:nth-child({i + 1})", text: name)) > 0
    }
  })
}

test "the households that offer seed are in order" with scenarios, test_tabs {
  play(() => {
    (us, _, _) = first_visits()
    for name in ["Zapata", "de Silva", "Álvarez", "ale"] {
      answers = us.first_visit(name, us.begnas, [("Kalo", 5)])
      _ = us.ann.send(Server.households.record(Interview { ..answers, offers_seed: true }))
    }

    expect rows_of(us.curator.open_tab("/boxes/{us.rice}/variety?name=Kalo"))[0]
      == "Begnas | 5 | 220 m² | Nov 1, 2025 | ale, Álvarez, de Silva, Gurung, Zapata | ann"
  })
}

test "the varieties that are no longer grown are in order, and an accent still makes another"
    with scenarios, test_tabs {
  play(() => {
    us = Team()
    grown = ["Zorro", "Ñata", "Nếp", "Oca", "Ámbar", "Nep", "Bola"].map(name => (name, 5))
    id = us.ann.send(Server.households.record(us.first_visit("Thapa", us.jungu, grown)))
    us.revisit(us.ann, id, [])
    expect first_cells(rows_of(us.curator.open_tab("/changes"), within: "#lost"))
      == ["Ámbar", "Bola", "Ñata", "Nep", "Nếp", "Oca", "Zorro"]
  })
}

// Each is written with the plain letter that it's sorted as.
table Letter   | written: Str | plain: Str {
  a            | "a"          | "a"
  capital_a    | "A"          | "a"
  a_acute      | "Á"          | "a"
  marked_b     | "\u{200e}b"  | "b"
  d_stroke     | "đ"          | "d"
  e_and_accent | "e\u{301}"   | "e"
  n_tilde      | "Ñ"          | "n"
  o_stroke     | "Ø"          | "o"
  z            | "z"          | "z"
  capital_z    | "Z"          | "z"
}

type Word = List<Letter> where 1 <= it.size <= 3
type Words = List<Word> where 2 <= it.size <= 5

test "every list of names from the server is in alphabetical order" (words: Words) with scenarios {
  set_time_limit(5m)
  by_plain = Map.of(words, it => (it.map(l => l.plain).join(""), it.map(l => l.written).join("")))
  ordered = by_plain.keys().sorted().filter_map(plain => copy by_plain.get(plain))
  play(() => expect_every_list_in_order(by_plain.values(), ordered))
}

// Each name is given to a crop, a village, a household and a rice, and all else about them ties.
fn expect_every_list_in_order(names: [Text], ordered: [Text]) {
  us = Team()
  curator = copy us.curator
  crop_ids = names.map(name => curator.send(Server.crops.add(name)))
  var answers = us.first_visit("Magar", us.begnas, (names + ["Seto"]).map(name => (Str(name), 5)))
  for id in crop_ids {
    answers.plots.push(Plot {
      ..answers.plots[0],
      id: answers.plots.size,
      crop_id: id,
      name: "Kalo",
    })
  }

  household_ids = names.map(household => {
    village_id = curator.send(Server.villages.add(household))
    us.ann.send(Server.households.record(Interview { ..answers, household, village_id }))
  })

  magar = us.bo.send(Server.households.record(answers))
  grown = curator.send(Server.results.overview()).varieties
  seto = curator.send(Server.variety_details.by_name(us.rice, "Seto"))
  var lists: List<(Text, List<Text>)> = [
    ("crops", curator.send(Server.crops.list()).map(it => Text(it.name))),
    ("villages", curator.send(Server.villages.list()).map(it => Text(it.name))),
    ("households", us.ann.send(Server.households.mine()).map(it => Text(it.answers.household))),
    ("names while typing", us.ann.send(Server.households.earlier_names()).map(it => it.name)),
    ("varieties that tie", grown.map(it => it.name)),
    ("their crops", grown.map(it => Text(it.crop.name))),
    ("their villages", grown[0].villages.map(it => it.name)),
    ("where to find it", seto.locations.map(it => it.village)),
    ("where seed can be from", seto.sources.map(it => it.village)),
    (
      "local names",
      curator.send(Server.local_names.book(us.rice))?.names.map(it => it.name) else [],
    ),
    ("names for a sample", curator.send(Server.samples.names_in_village(us.rice, us.begnas))),
  ]

  for id in household_ids { us.revisit(us.ann, id, []) }
  slipping = curator.send(Server.changes.overview()).slipping
  lists.push(("slipping", slipping.map(it => it.name)))
  lists.push(("slipping crops", slipping.map(it => Text(it.crop.name))))

  us.revisit(us.bo, magar, [])
  no_longer_grown = curator.send(Server.changes.overview()).no_longer_grown
  lists.push(("no longer grown", no_longer_grown.map(it => it.name)))
  lists.push(("their crops, no longer grown", no_longer_grown.map(it => Text(it.crop.name))))
  lists.push(("once grown in", no_longer_grown[0].villages.map(it => Text(it.name))))

  for name in names { _ = link_rice(us, name, "Seto") }
  linked = curator.send(Server.variety_details.by_name(us.rice, "Seto"))
  :no_longer_grown(variety) = linked.standing else panic("nobody grows it")
  lists.push(("other names", variety.other_names))
  lists.push(("what it's called", linked.names.map(it => it.name)))
  lists.push(("names there", linked.sources[0].names))
  lists.push(("given up in", linked.locations.map(it => it.village)))

  misordered = lists.filter(((_, listed)) => listed.filter(it => names.has(it)) != ordered)
  expect misordered.map(it => it.0) == []
}

test "the lists that the page sorts are in the same order" with scenarios, test_tabs {
  play(() => {
    us = Team()
    ordered: List<Text> = ["ale", "Álvarez", "\u{200e}Bo", "de Silva", "Øst", "Zapata"]
    for i, name in ordered.reversed() {
      officer = invited("officer{i}").0
      _ = officer.send(Server.account.rename(Edit.of("officer{i}", name)))
      answers = Interview { ..us.first_visit(name, us.begnas, [("Kalo", 5)]), offers_seed: true }
      _ = officer.send(Server.households.record(answers))
      us.record_rice(us.ann, "Thapa", us.curator.send(Server.villages.add(name)), "Seto {i}", 5)
    }

    tab = us.curator.open_tab("/boxes/{us.rice}/variety?name=Kalo")
    expect tab.texts(css("tbody td")).count(it => it == ordered.join(", ")) == 2
    tab.click("Villages")
    expect tab.texts(css(".stops h2")) == ordered
  })
}
