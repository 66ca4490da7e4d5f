// Where to find it, on a variety's screen.
import calls { Edit, Seen }
import test_tabs { css }
import server/scenarios
import ../share/interview { Interview, Visit }
import ./links
import ./main { play }
import ./people { id_of }
import ./readings { rows_of }
import ./team { Team, correct_visit, day, first_visits, link_rice, seen_household }
import ./variety_details
import ./villages
import ./households

// Like `first_visits`, but nobody offers seed. It also gives the id of a third village, Aru.
fn three_villages() -> (Team, Text, Text, Text) {
  (us, gurung, rai) = first_visits(offers_seed: false)
  aru = us.curator.send(Server.villages.add("Aru"))
  (us, gurung, rai, aru)
}

fn kalo_rows(us: Team) -> List<Text> {
  tab = us.curator.open_tab("/boxes/{us.rice}/variety?name=Kalo")
  expect tab.is_visible("Where to find it")
  rows = rows_of(tab)
  tab.close()
  rows
}

fn with_offer(visit: Visit) -> Visit { Visit { ..visit, offers_seed: true } }

const jungu_row = "Jungu | 1 | 100 m² | Nov 1, 2025 | Nobody yet | bo"

test "a village was last seen at its latest visit, and one with no report has no row"
    with scenarios, test_tabs {
  play(() => {
    (us, gurung, _, _) = three_villages()
    us.ann.send(Server.households.revisit(gurung, with_offer(us.return_visit([("Kalo", 50)]))))
    expect kalo_rows(us) == ["Begnas | 1 | 50 m² | Nov 1, 2026 | Gurung | ann", jungu_row]
  })
}

test "a village that has given a variety up keeps its row, and counts nowhere else"
    with scenarios, test_tabs {
  play(() => {
    (us, gurung, _, _) = three_villages()
    us.revisit(us.ann, gurung, [("Kalo", 80)], date: "2026-05-01")
    us.revisit(us.ann, gurung, [])
    expect kalo_rows(us) == [jungu_row, "Begnas | 0 | 0 m² | May 1, 2026 | Ask the officer | ann"]

    tab = us.curator.open_tab("/collect")
    expect rows_of(tab) == ["1 | Kalo | Rice | Collect first Slipping | 1 | 100 m² | Jungu (1)"]
    tab.click("Villages")
    expect tab.screen().contains("Jungu") and not tab.screen().contains("Begnas")
    tab.click("Kalo")
    expect tab.texts(css(".stats dt"))[2..4] == ["All its land", "Villages"]
    expect tab.texts(css(".stats dd"))[4..6] == ["100 m²", "1"]
    expect tab.texts(css("thead th"))
      == ["Village", "Households", "Land", "Last seen", "Seed offered by", "Officer to ask"]

    us.ann.send(Server.households.remove_latest_visit(seen_household(us.ann, gurung)))
    expect kalo_rows(us) == ["Begnas | 1 | 80 m² | May 1, 2026 | Nobody yet | ann", jungu_row]
  })
}

test "a variety that's no longer grown has its most recently seen village first"
    with scenarios, test_tabs {
  play(() => {
    (us, gurung, rai, aru) = three_villages()
    magar = us.bo.send(Server.households.record(us.first_visit("Magar", aru, [("Kalo", 10)])))
    us.revisit(us.bo, rai, [("Kalo", 30)], date: "2026-05-01")
    us.revisit(us.ann, gurung, [])
    for id in [rai, magar] { us.revisit(us.bo, id, []) }
    rows: List<Text> = [
      "Jungu | 0 | 0 m² | May 1, 2026 | Ask the officer | bo",
      "Aru | 0 | 0 m² | Nov 1, 2025 | Ask the officer | bo",
      "Begnas | 0 | 0 m² | Nov 1, 2025 | Ask the officer | ann",
    ]
    expect kalo_rows(us) == rows
    tab = us.curator.open_tab("/changes")
    expect rows_of(tab, within: "#lost") == ["Kalo | Rice | Aru, Begnas, Jungu | May 1, 2026 | No"]

    us.bo.send(Server.households.withdraw(seen_household(us.bo, rai)))
    expect kalo_rows(us) == rows[1..]
    tab.reload()
    expect rows_of(tab, within: "#lost") == ["Kalo | Rice | Aru, Begnas | Nov 1, 2025 | No"]
  })
}

test "a last report may be under any linked name" with scenarios, test_tabs {
  play(() => {
    (us, gurung, _, _) = three_villages()
    us.revisit(us.ann, gurung, [("Kaalo", 120)])
    apart: List<Text> = [jungu_row, "Begnas | 0 | 0 m² | Nov 1, 2025 | Ask the officer | ann"]
    expect kalo_rows(us) == apart
    id = link_rice(us, "Kaalo", "Kalo")
    expect kalo_rows(us) == ["Begnas | 1 | 120 m² | Nov 1, 2026 | Nobody yet | ann", jungu_row]
    us.curator.send(Server.links.separate(us.rice, id))
    expect kalo_rows(us) == apart
  })
}

test "the officer of a household that gave it up is listed, and another crop's name is no report"
    with scenarios, test_tabs {
  play(() => {
    (us, gurung, _, _) = three_villages()
    thapas = us.first_visit("Thapa", us.begnas, [("Kalo", 40)])
    offer = Interview { ..thapas, date: day("2026-02-01"), offers_seed: true }
    _ = us.bo.send(Server.households.record(offer))
    var again = us.return_visit([("Seto", 60), ("Kalo", 5)])
    again.plots[1].crop_id = us.beans
    us.ann.send(Server.households.revisit(gurung, again))
    expect kalo_rows(us) == ["Begnas | 1 | 40 m² | Feb 1, 2026 | Thapa | ann, bo", jungu_row]
  })
}

test "a row follows a corrected date and village, and is only for curators"
    with scenarios, test_tabs {
  play(() => {
    (us, gurung, _, aru) = three_villages()
    us.revisit(us.ann, gurung, [])
    correct_visit(us.ann, gurung, 1, it => {
      it.date = day("2025-10-15")
      it.village_id = aru
    })

    expect kalo_rows(us) == [jungu_row, "Aru | 0 | 0 m² | Oct 15, 2025 | Ask the officer | ann"]
    expect us.bo.send(Server.variety_details.by_name(us.rice, "Kalo")) fails e
      and e.kind is :forbidden
  })
}

test "a village that has given a variety up says to ask the officer, whether or not anyone offered"
    with scenarios, test_tabs {
  play(() => {
    (us, gurung, rai) = first_visits()
    us.revisit(us.ann, gurung, [])
    begnas_row = "Begnas | 0 | 0 m² | Nov 1, 2025 | Ask the officer | ann"
    expect kalo_rows(us) == [jungu_row, begnas_row]
    us.revisit(us.bo, rai, [])
    expect kalo_rows(us) == [begnas_row, "Jungu | 0 | 0 m² | Nov 1, 2025 | Ask the officer | bo"]
  })
}

test "a household that offered seed isn't named for a variety that it has given up" (
  offers_again: Bool,
  grows_other_rice: Bool,
) with scenarios, test_tabs {
  play(() => {
    (us, gurung, _) = first_visits()
    again = us.return_visit(if grows_other_rice { [("Seto", 10)] } else { [] })
    us.ann.send(Server.households.revisit(gurung, Visit { ..again, offers_seed: offers_again }))
    tab = us.curator.open_tab("/boxes/{us.rice}/variety?name=Kalo")
    expect rows_of(tab) == [jungu_row, "Begnas | 0 | 0 m² | Nov 1, 2025 | Ask the officer | ann"]
    expect not tab.received_text().contains("Gurung")
  })
}

test "each officer is listed once, even one who's disabled or has another's name"
    with scenarios, test_tabs {
  play(() => {
    (us, _, _) = first_visits()
    for (officer, household) in [(copy us.bo, "Thapa"), (copy us.ann, "Ale")] {
      answers = us.first_visit(household, us.begnas, [("Kalo", 5)])
      _ = officer.send(Server.households.record(Interview { ..answers, offers_seed: true }))
    }

    _ = us.bo.send(Server.account.rename(Edit.of("bo", "ann")))
    us.curator.send(Server.people.set_disabled(id_of(us.curator, "bo"), true))
    expect kalo_rows(us)[0] == "Begnas | 3 | 210 m² | Nov 1, 2025 | Ale, Gurung, Thapa | ann, ann"
  })
}
