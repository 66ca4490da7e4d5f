// Whatever is listed by name is in alphabetical order, ignoring capitals and accents.
import test_tabs { css }
import server/scenarios
import ../share/interview { Interview }
import ./households
import ./main { play }
import ./team { Team, first_visits, rows_of }
import ./villages

fn first_cells(rows: [Text]) -> List<Text> { rows.map(row => Text(row.cut_text(" | ").0)) }

test "villages are in order on a variety's screen, on Villages and for an officer"
    with scenarios, test_tabs {
  play(() => {
    us = Team()
    for name in ["Zamora", "de Kuil", "Ávila"] {
      us.record_rice(us.ann, "Thapa", us.curator.send(Server.villages.add(name)), "Seto", 5)
    }

    tab = us.curator.open_tab("/boxes/{us.rice}/variety?name=Seto")
    expect first_cells(rows_of(tab)) == ["Ávila", "de Kuil", "Zamora"]
    tab.click("Villages")
    expect tab.texts(css(".stops h2")) == ["Ávila", "de Kuil", "Zamora"]

    form = us.ann.open_tab("/households/new")
    form.click("The household agrees to take part")
    expect form.texts(css("select"))[0].contains("Ávila Begnas de Kuil Jungu Zamora")
  })
}

test "the households that offer seed are in order" with scenarios, test_tabs {
  play(() => {
    (us, _, _) = first_visits()
    for name in ["Zapata", "de Silva", "Álvarez", "ale"] {
      answers = us.first_visit(name, us.begnas, [("Kalo", 5)])
      _ = us.ann.send(Server.households.record(Interview { ..answers, offers_seed: true }))
    }

    expect rows_of(us.curator.open_tab("/boxes/{us.rice}/variety?name=Kalo"))[0]
      == "Begnas | 5 | 220 m² | Nov 1, 2025 | ale, Álvarez, de Silva, Gurung, Zapata | ann"
  })
}

test "the varieties that are no longer grown are in order, and an accent still makes another"
    with scenarios, test_tabs {
  play(() => {
    us = Team()
    grown = ["Zorro", "Ñata", "Nếp", "Oca", "Ámbar", "Nep", "Bola"].map(name => (name, 5))
    id = us.ann.send(Server.households.record(us.first_visit("Thapa", us.jungu, grown)))
    us.revisit(us.ann, id, [])
    expect first_cells(rows_of(us.curator.open_tab("/changes"), within: "#lost"))
      == ["Ámbar", "Bola", "Ñata", "Nep", "Nếp", "Oca", "Zorro"]
  })
}
