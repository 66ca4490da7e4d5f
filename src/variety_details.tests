import test_tabs { css }
import server/scenarios
import ./households
import ./links
import ./main { play }
import ./readings { rows_of }
import ./team { Team, first_visits, link_rice }
import ./villages

test "a variety's screen says where it grows, and names only those who offer seed"
    with scenarios, test_tabs {
  play(() => {
    us = Team.after_survey()
    _ = link_rice(us, "Aanadi", "Anadi")
    _ = link_rice(us, "Kalo", "Ekle")
    tab = us.curator.open_tab("/boxes/{us.rice}/variety?name=Aanadi")
    expect tab.texts(css("h1")) == ["Anadi"] and tab.is_visible("Keep watch")
    expect tab.texts(css(".stats dd")) == [
      "5 of 6",
      "Many is 5 or more",
      "290 m²",
      "Large is 1,000 m² or more",
      "1,450 m²",
      "2",
      "0 → 0",
      "Revisited households growing it",
    ]
    expect rows_of(tab) == [
      "Jungu | 3 | 750 m² | Feb 20, 2027 | Nobody yet | bo",
      "Begnas | 2 | 700 m² | Feb 20, 2027 | Gurung | ann",
    ]
    expect tab.texts(css("#names li > span"))
      == ["3 households on 450 m²", "3 households on 1,000 m²"]
    expect not tab.received_text().contains("Thapa") and not tab.is_visible("Kalo is Ekle")

    tab.click("Separate Aanadi from Anadi")
    tab.click("Separate them")
    expect tab.texts(css("h1")) == ["Aanadi"] and tab.is_visible("Collect first")
    expect rows_of(tab) == [
      "Jungu | 2 | 250 m² | Feb 20, 2027 | Nobody yet | bo",
      "Begnas | 1 | 200 m² | Feb 20, 2027 | Gurung | ann",
    ]

    // The Gurungs live in Begnas too, but don't grow this one.
    tab.click("Rice")
    tab.click("Ekle")
    expect rows_of(tab)[0] == "Begnas | 1 | 3,000 m² | Feb 20, 2027 | Nobody yet | ann"
  })
}

test "Where to find it, the seed dialog and Changes agree on the villages, each in its own order"
    with scenarios, test_tabs {
  play(() => {
    (us, gurung, rai) = first_visits()
    aru = us.curator.send(Server.villages.add("Aru"))
    magar = us.bo.send(Server.households.record(us.first_visit("Magar", aru, [("Kalo", 10)])))
    us.revisit(us.bo, rai, [("Kaalo", 30)], date: "2026-05-01")
    us.revisit(us.ann, gurung, [])
    for id in [rai, magar] { us.revisit(us.bo, id, []) }
    link_id = link_rice(us, "Kaalo", "Kalo")

    tab = us.curator.open_tab("/boxes/{us.rice}/variety?name=Kalo")
    expect rows_of(tab) == [
      "Jungu | 0 | 0 m² | May 1, 2026 | Ask the officer | bo",
      "Aru | 0 | 0 m² | Nov 1, 2025 | Ask the officer | bo",
      "Begnas | 0 | 0 m² | Nov 1, 2025 | Ask the officer | ann",
    ]
    tab.click("Record collected seed")
    expect tab.texts(css("[name=village_id] option")) == ["Aru", "Begnas", "Jungu"]
    tab.type("Collected in", "Jungu")
    expect tab.texts(css("[name=name] option")) == ["Kaalo", "Kalo"]

    tab.visit("/changes")
    expect rows_of(tab, within: "#lost")
      == ["Kalo also Kaalo | Rice | Aru, Begnas, Jungu | May 1, 2026 | No"]
    us.curator.send(Server.links.separate(us.rice, link_id))
    tab.reload()
    expect rows_of(tab, within: "#lost") == [
      "Kaalo | Rice | Jungu | May 1, 2026 | No",
      "Kalo | Rice | Aru, Begnas, Jungu | Nov 1, 2025 | No",
    ]
  })
}
