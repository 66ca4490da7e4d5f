import calls { Edit }
import test_tabs { css }
import server/scenarios { becomes_true, wait }
import ../share/area { Area, whole_square_meters }
import ../share/boxes { Lines }
import ./account { signed_in }
import ./crops
import ./households
import ./main { play }
import ./readings { counts, rows_of }
import ./samples
import ./team { Team, answers_of, first_visits, link_rice, sample_of }
import ./villages

test "each variety is counted across officers, and the rarest come first" with scenarios {
  play(() => {
    expect counts(Team.after_survey()) == [
      "Beans Kalo 1 20 few_small",
      "Rice Kalo 1 150 few_small",
      "Rice Aanadi 3 450 few_small",
      "Rice Anadi 3 1000 few_small",
      "Rice Ekle 1 3000 few_large",
      "Rice Mansuli 5 15000 many_large",
    ]
  })
}

test "land in acres that adds up to just the line is large" with scenarios {
  play(() => {
    us = Team()
    was = crops.Details { name: "Rice", lines: Lines {} }
    one_acre = Lines { large_plot: Area { amount: 1, unit: :acres } }
    _ = us.curator.send(Server.crops.update(us.rice, Edit.of(was, crops.Details {
      ..was,
      lines: one_acre,
    })))

    // The Rais have an acre under two names. With the Thapas, they average an acre of Ekle.
    var rais = answers_of("Rai", us.jungu, us.rice, [("Anadi", 1), ("Aanadi", 1), ("Ekle", 1)])
    for edit plot in rais.plots { plot.area = Area { amount: 0.5, unit: :acres } }
    var thapas = answers_of("Thapa", us.jungu, us.rice, [("Ekle", 1)])
    thapas.plots[0].area = Area { amount: 1.5, unit: :acres }
    for answers in [rais, thapas] { _ = us.ann.send(Server.households.record(answers)) }
    _ = link_rice(us, "Aanadi", "Anadi")

    found = us.curator.send(Server.results.overview()).varieties
    expect found.map(it => "{it.name} {it.cell.name}") == ["Anadi few_large", "Ekle few_large"]
  })
}

test "the largest areas that can be entered are added up and shown" with scenarios, test_tabs {
  play(() => {
    us = Team()
    var rais = answers_of("Rai", us.jungu, us.rice, List.filled(60, ("Ekle", 1)))
    for edit plot in rais.plots { plot.area = Area { amount: 100_000 } }
    _ = us.ann.send(Server.households.record(rais))
    tab = us.curator.open_tab("/")
    expect rows_of(tab) == ["1 | Ekle | Rice | Collect next | 1 | 6,000,000 ha | Jungu (1)"]
    tab.click("Ekle")
    expect rows_of(tab) == ["Jungu | 1 | 6,000,000 ha | Feb 20, 2027 | Nobody yet | ann"]
  })
}

test "the boxes show each variety's figures, and follow the links and the lines"
    with scenarios, test_tabs {
  play(() => {
    us = Team.after_survey()
    tab = us.curator.open_tab("/boxes")
    expect tab.is_visible("1 household reported 1 variety.")
    tab.click("Rice")
    expect tab.is_visible("6 households reported 5 varieties.")
    expect tab.texts(css(".box-count")) == ["3", "1", "0", "1"]
    expect tab.texts(css(".cell-few_small .variety-name")) == ["Kalo", "Aanadi", "Anadi"]
    expect tab.texts(css(".cell-few_small .figures small"))
      == ["1 household · avg. 150 m²", "3 households · avg. 150 m²", "3 households · avg. 333 m²"]
    expect tab.count(css(".cell-few_small .dots i")) == 7

    _ = link_rice(us, "Aanadi", "Anadi")
    expect becomes_true(15s, () => tab.texts(css(".box-count")) == ["1", "1", "1", "1"])
    expect tab.texts(css(".cell-many_small .variety-name")) == ["Anadi also Aanadi"]

    tab.click("Move the lines")
    tab.type("Many households is at least", "6")
    tab.type("A large plot is at least", "0.029")
    tab.click("Save")
    expect tab.texts(css(".box-count")) == ["1", "3", "0", "0"]
    expect tab.texts(css(".axis")) == [
      "Plots under 290 m²",
      "Plots of 290 m² or more",
      "Under 6 households",
      "6 households or more",
    ]
  })
}

test "the curator starts at the rare varieties, with their villages, and can download them"
    with scenarios, test_tabs {
  play(() => {
    tab = Team.after_survey().curator.open_tab("/")
    expect tab.texts(css(".stats dd")) == ["4", "0 of 5", "6", "6"]
    expect rows_of(tab) == [
      "1 | Kalo | Beans | Collect first | 1 | 20 m² | Begnas (1)",
      "2 | Kalo | Rice | Collect first | 1 | 150 m² | Jungu (1)",
      "3 | Aanadi | Rice | Collect first | 3 | 150 m² | Jungu (2), Begnas (1)",
      "4 | Anadi | Rice | Collect first | 3 | 333 m² | Begnas (2), Jungu (1)",
      "5 | Ekle | Rice | Collect next | 1 | 3,000 m² | Begnas (1)",
    ]

    tab.type(css("input[type=search]"), "Aanadi")
    wait(1s)
    tab.click("Download")
    expect tab.downloads()[0].text().lines()[1..]
      == [`3,Aanadi,Rice,Collect first,3,150,"Jungu (2), Begnas (1)",0,0,No`]
  })
}

test "a new survey says how to begin" with scenarios, test_tabs {
  play(() => {
    tab = signed_in("curator").open_tab("/")
    expect tab.is_visible("Start the survey")
    tab.click(each("Boxes", "Names"))
    expect tab.is_visible("Add the first one")
  })
}

test "each village lists the rare varieties that it has" with scenarios, test_tabs {
  play(() => {
    us = Team.after_survey()
    tab = us.curator.open_tab("/villages")
    expect tab.texts(css(".stops h2")) == ["Begnas", "Jungu"]
    expect tab.texts(css(".stops .end")) == ["4 to collect", "3 to collect"]
    expect tab.texts(css("[aria-label=Jungu] a")) == ["Kalo", "Aanadi", "Anadi"]
    expect tab.texts(css("[aria-label=Jungu] small"))
      == ["Rice · 1 household · only here", "Rice · 2 households", "Rice · 1 household"]

    // Both then have three, but one of those in Begnas is less urgent.
    _ = us.curator.send(Server.samples.record(us.beans, sample_of("Kalo", us.begnas)))
    expect becomes_true(15s, () => tab.texts(css(".stops h2")) == ["Jungu", "Begnas"])
  })
}

test "the villages go by their varieties to collect first, and only then by all that they have"
    with scenarios, test_tabs {
  play(() => {
    (us, _, _) = first_visits()
    aru = us.curator.send(Server.villages.add("Aru"))
    grown = ["Seto", "Rato", "Ekle"].map(name => (name, 2_000))
    _ = us.ann.send(Server.households.record(answers_of("Magar", aru, us.rice, grown)))
    us.record_rice(us.bo, "Thapa", us.jungu, "Seto", 2_000)
    tab = us.curator.open_tab("/villages")
    expect tab.texts(css(".stops h2")) == ["Jungu", "Begnas", "Aru"]
    expect tab.texts(css(".stops .end")) == ["2 to collect", "1 to collect", "3 to collect"]
  })
}

test "odd names are downloaded safely, and sorted rows keep their numbers and links"
    with scenarios, test_tabs {
  play(() => {
    (us, _, _) = first_visits()
    us.record_rice(us.ann, "Thapa", us.jungu, "=1+1", 50)
    us.record_rice(us.ann, "Ale", us.jungu, "Nếp", 60)
    tab = us.curator.open_tab("/collect")
    rows: List<Text> = [
      "1 | =1+1 | Rice | Collect first | 1 | 50 m² | Jungu (1)",
      "2 | Nếp | Rice | Collect first | 1 | 60 m² | Jungu (1)",
      "3 | Kalo | Rice | Collect first | 2 | 150 m² | Begnas (1), Jungu (1)",
    ]
    expect rows_of(tab) == rows
    tab.click("Download")
    expect tab.downloads()[0].text().lines()[1..3] == [
      `"1","'=1+1","Rice","Collect first","1","50","Jungu (1)","0","0","No"`,
      "2,Nếp,Rice,Collect first,1,60,Jungu (1),0,0,No",
    ]

    for _ in 0..2 { tab.click("Average plot") }
    expect rows_of(tab) == rows.reversed()
    tab.click(css("tbody tr:first-child a"))
    expect tab.texts(css("h1")) == ["Kalo"]
  })
}

test "the list to collect is sorted and searched by every name, and filtered by crop"
    with scenarios, test_tabs {
  play(() => {
    us = Team.after_survey()
    _ = link_rice(us, "Kalo", "Ekle")
    tab = us.curator.open_tab("/collect")
    tab.click("Variety")
    expect tab.texts(css("tbody .variety-name")) == ["Aanadi", "Anadi", "Ekle also Kalo", "Kalo"]
    tab.type(css("input[type=search]"), "kalo")
    wait(1s)
    expect tab.texts(css("tbody .variety-name")) == ["Ekle also Kalo", "Kalo"]
    tab.click("Filter by Crop")
    tab.click(css("label, [role=option]", showing: "Beans"))
    expect rows_of(tab) == ["1 | Kalo | Beans | Collect first | 1 | 20 m² | Begnas (1)"]
  })
}
