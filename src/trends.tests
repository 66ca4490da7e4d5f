import test_tabs { css }
import server/scenarios
import ./households
import ./main { play }
import ./readings { rows_of, trends_of }
import ./team { Team, first_visits, link_rice, seen_household }

test "only revisited households show change, and removing the visit undoes it" with scenarios {
  play(() => {
    (us, gurung, _) = first_visits()
    us.revisit(us.ann, gurung, [("Kalo", 50), ("Seto", 400)])
    expect trends_of(us)
      == ["Rice Seto 1 400 few_small, 0 to 1", "Rice Kalo 2 150 few_small, 1 to 1"]
    us.ann.send(Server.households.remove_latest_visit(seen_household(us.ann, gurung)))
    expect trends_of(us) == ["Rice Kalo 2 300 few_small, 0 to 0"]
  })
}

test "new households don't look like a recovery, and linked names count a household once"
    with scenarios {
  play(() => {
    (us, gurung, _) = first_visits()
    us.revisit(us.ann, gurung, [("Kaalo", 10), ("Kaalo", 20), ("Seto", 1)])
    us.record_rice(us.ann, "Thapa", us.begnas, "Kalo", 5)
    expect trends_of(us) == [
      "Rice Seto 1 1 few_small, 0 to 1",
      "Rice Kaalo 1 30 few_small, 0 to 1",
      "Rice Kalo 2 105 few_small, 1 to 0, slipping",
    ]
    _ = (link_rice(us, "Kaalo", "Kalo"), link_rice(us, "Seto", "Kalo"))
    expect trends_of(us) == ["Rice Kalo 3 136 few_small, 1 to 1"]
  })
}

test "a common variety that's slipping is labelled and listed to collect, but isn't rare"
    with scenarios, test_tabs {
  play(() => {
    (us, _, _) = first_visits()
    ids = List.filled_by(9, i => {
      us.ann.send(Server.households.record(us.first_visit("Rai {i}", us.begnas, [
        ("Anadi", 1_500),
      ])))
    })

    for id in ids[..2] { us.revisit(us.ann, id, [("Anadi", 1_500)]) }
    us.revisit(us.ann, ids[2], [])
    expect trends_of(us)
      == ["Rice Kalo 2 300 few_small, 0 to 0", "Rice Anadi 8 12000 many_large, 3 to 2, slipping"]

    tab = us.curator.open_tab("/")
    expect tab.texts(css(".stats dd")) == ["1", "0 of 1", "2", "11"]
    kalo = "1 | Kalo | Rice | Collect first | 2 | 150 m² | Begnas (1), Jungu (1)"
    expect rows_of(tab)
      == [kalo, "2 | Anadi | Rice | Safe for now Slipping | 8 | 1,500 m² | Begnas (8)"]
    tab.click("Download")
    expect tab.downloads()[0].text().lines() == [
      "Rank,Variety,Crop,Box,Households,Average plot (m²),Villages,Then,Now,Slipping",
      `1,Kalo,Rice,Collect first,2,150,"Begnas (1), Jungu (1)",0,0,No`,
      "2,Anadi,Rice,Safe for now,8,1500,Begnas (8),3,2,Yes",
    ]

    tab.visit("/villages")
    expect tab.texts(css("[aria-label=Begnas] a")) == ["Kalo", "Anadi"]
    expect tab.texts(css("[aria-label=Begnas] .badge"))
      == ["Collect first", "Safe for now", "Slipping"]
    tab.visit("/boxes?crop={us.rice}")
    expect tab.is_visible("10 households reported 2 varieties.")
    expect tab.texts(css(".box .badge")) == ["Slipping"]
      and tab.has_text(css(".cell-many_large li"), "Slipping")
    tab.click("Anadi")
    expect tab.texts(css("header .badge")) == ["Safe for now", "Slipping"]
    expect tab.is_visible("3 → 2") and tab.is_visible("8 of 10")

    us.revisit(us.ann, ids[3], [("Anadi", 1_500)])
    expect trends_of(us)[1] == "Rice Anadi 8 12000 many_large, 4 to 3"
    tab.visit("/collect")
    expect rows_of(tab) == [kalo] and tab.texts(css(".stats dd")) == ["1", "0 of 1", "2", "11"]
  })
}
