import test_tabs { css }
import server/scenarios { anonymous }
import ./households
import ./links
import ./main { play }
import ./readings { changes_of, rows_of }
import ./samples { NewSample }
import ./team {
  Team, correct_visit, first_visits, link_rice, sample_of, seen_household, seen_sample,
}

test "a revisit is counted, and Changes names nobody" with scenarios, test_tabs {
  play(() => {
    (us, gurung, _) = first_visits()
    us.revisit(us.ann, gurung, [("Kalo", 50), ("Seto", 400)])
    tab = us.curator.open_tab("/")
    tab.click("Kalo")
    tab.click("Changes")
    expect tab.texts(css(".stats dd")) == ["1 of 2", "0", "0"]
    expect tab.is_visible("No variety is slipping.")
      and tab.is_visible("Every variety in the survey is still grown.")
    expect not tab.received_text().contains("Gurung")

    us.ann.send(Server.households.remove_latest_visit(seen_household(us.ann, gurung)))
    expect changes_of(us) == ["0 of 2"]
  })
}

test "a variety slips, is then no longer grown, and comes back while it's linked" with scenarios {
  play(() => {
    (us, gurung, rai) = first_visits()
    us.revisit(us.ann, gurung, [("Kaalo", 120)])
    expect changes_of(us) == ["1 of 2", "Rice Kalo 1 to 0"]
    us.revisit(us.bo, rai, [("Kaalo", 30)])
    expect changes_of(us) == ["2 of 2", "Rice Kalo (Begnas, Jungu)"]
    id = link_rice(us, "Kaalo", "Kalo")
    expect changes_of(us) == ["2 of 2"]
    us.curator.send(Server.links.separate(us.rice, id))
    expect changes_of(us) == ["2 of 2", "Rice Kalo (Begnas, Jungu)"]
  })
}

test "a sample of a variety that's no longer grown counts, falls into doubt and is moved"
    with scenarios, test_tabs {
  play(() => {
    (us, gurung, rai) = first_visits()
    us.revisit(us.ann, gurung, [])
    us.revisit(us.bo, rai, [])
    a1 = NewSample { ..sample_of("Kalo", us.begnas), label: "A1" }
    id = us.curator.send(Server.samples.record(us.rice, a1))
    expect changes_of(us) == ["2 of 2", "Rice Kalo (Begnas, Jungu) collected"]

    correct_visit(us.ann, gurung, 1, it => { it.plots[0].name = "Seto" })
    expect seen_sample(us.curator, id).value.is_in_doubt
    expect changes_of(us) == ["2 of 2", "Rice Kalo (Jungu)", "Rice Seto (Begnas)"]
    us.curator.send(Server.samples.move(seen_sample(us.curator, id), "Seto"))

    tab = us.curator.open_tab("/changes")
    expect tab.texts(css(".stats dd")) == ["2 of 2", "0", "2"]
    expect rows_of(tab, within: "#lost")
      == ["Kalo | Rice | Jungu | Nov 1, 2025 | No", "Seto | Rice | Begnas | Nov 1, 2025 | Yes"]
    tab.click("Seto")
    expect tab.texts(css("h1")) == ["Seto"] and tab.is_visible("A1")
  })
}

test "those no longer grown say when they were last seen anywhere, and can be sorted by that"
    with scenarios, test_tabs {
  play(() => {
    (us, gurung, rai) = first_visits()
    us.revisit(us.ann, gurung, [("Seto", 10), ("Anadi", 10)], date: "2025-12-01")
    us.revisit(us.ann, gurung, [("Kalo", 10), ("Seto", 10)], date: "2026-04-01")
    us.revisit(us.bo, rai, [("Seto", 10)], date: "2026-05-01")
    us.revisit(us.ann, gurung, [])
    us.revisit(us.bo, rai, [])
    tab = us.curator.open_tab("/changes")
    rows: List<Text> = [
      "Anadi | Rice | Begnas | Dec 1, 2025 | No",
      "Kalo | Rice | Begnas, Jungu | Apr 1, 2026 | No",
      "Seto | Rice | Begnas, Jungu | May 1, 2026 | No",
    ]
    expect rows_of(tab, within: "#lost") == rows
    for _ in 0..2 { tab.click("Last seen") }
    expect rows_of(tab, within: "#lost") == rows.reversed()

    // The search goes by the date as it's shown.
    tab.type(css("#lost input[type=search]"), "Apr")
    expect rows_of(tab, within: "#lost") == [rows[1]]
  })
}

test "the greatest share lost comes first, and a collected one isn't on the list to collect"
    with scenarios, test_tabs {
  play(() => {
    (us, gurung, _) = first_visits()
    grown: List<(Str, Int)> = [("Seto", 100), ("Rato", 100)]
    magar = us.ann.send(Server.households.record(us.first_visit("Magar", us.begnas, grown)))
    thapa = us.ann.send(Server.households.record(us.first_visit("Thapa", us.begnas, grown)))
    _ = us.curator.send(Server.samples.record(us.rice, sample_of("Kalo", us.begnas)))
    us.revisit(us.ann, magar, grown)
    for id in [thapa, gurung] { us.revisit(us.ann, id, []) }

    tab = us.curator.open_tab("/changes")
    expect tab.texts(css(".stats dd")) == ["3 of 4", "3", "0"]
    expect rows_of(tab, within: "#slipping") == [
      "Kalo | Rice | 1 | 0 | 1 | Collect first Slipping | Yes",
      "Rato | Rice | 2 | 1 | 1 | Collect first Slipping | No",
      "Seto | Rice | 2 | 1 | 1 | Collect first Slipping | No",
    ]
    tab.click("Collect")
    expect tab.texts(css("tbody .variety-name")) == ["Rato", "Seto"]
    expect not tab.is_visible("In doubt")

    expect us.bo.send(Server.changes.overview()) fails e and e.kind is :forbidden
    expect anonymous().send(Server.changes.overview()) fails e and e.kind is :signed_out
    expect us.bo.open_tab("/changes").is_visible("That screen is only for curators.")
  })
}

test "equal shares go by households, and then by crop and name, as those no longer grown do"
    with scenarios {
  play(() => {
    us = Team()

    // Each has how many households grew it at first, and how many still do. Two are beans.
    sizes: List<(Str, Int, Int)> = [
      ("A third", 3, 2), ("Four", 4, 2), ("b", 2, 1), ("C", 2, 1), ("Bean", 2, 1), ("Z", 4, 1),
      ("y", 1, 0), ("Zz", 1, 0), ("Zz bean", 1, 0),
    ]
    for i in 0..4 {
      var first =
        us.first_visit("Rai {i}", us.jungu, sizes.filter(it => it.1 > i).map(it => (it.0, 1)))
      for edit plot in first.plots {
        if plot.name.ends_with("ean") { plot.crop_id = us.beans }
      }

      var again = us.return_visit([])
      again.plots = first.plots.filter(plot => sizes.any(it => it.0 == plot.name and it.2 > i))
      us.ann.send(Server.households.revisit(us.ann.send(Server.households.record(first)), again))
    }

    expect changes_of(us)[1..] == [
      "Rice Z 4 to 1", "Beans Bean 2 to 1", "Rice b 2 to 1", "Rice C 2 to 1", "Rice Four 4 to 2",
      "Rice A third 3 to 2", "Beans Zz bean (Jungu)", "Rice y (Jungu)", "Rice Zz (Jungu)",
    ]

    // A household that hasn't been revisited counts among those growing it.
    us.record_rice(us.bo, "Jirel", us.jungu, "b", 1)
    expect changes_of(us)[3..5] == ["Rice C 2 to 1", "Rice b 2 to 1"]
  })
}
