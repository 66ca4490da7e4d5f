// Linking and separating, through the page.
import test_tabs { BrowserTab, css, role }
import server/scenarios { becomes_true }
import ./households
import ./main { play }
import ./readings { rows_of }
import ./team { Team, answers_of, correct_visit, first_visits, link_rice }

fn compare(tab: BrowserTab, name: Str, same_as: Str) {
  tab.click("Link {name}")
  tab.type("The other name", same_as)
  tab.click(role(:option, name: same_as))
}

test "a curator sees what a link would do, makes it and undoes it" with scenarios, test_tabs {
  play(() => {
    tab = Team.after_survey().curator.open_tab("/names")
    expect rows_of(tab) == ["Kalo |  | 1 | Begnas |  | Link…"]
    tab.click("Rice")
    original = rows_of(tab)

    compare(tab, "Anadi", "Aanadi")
    tab.click("Swap")
    expect tab.texts(css(".summary h3")) == ["Aanadi", "Anadi", "Together, as Anadi"]
    expect tab.texts(css(".summary .badge")) == ["Collect first", "Collect first", "Keep watch"]
    expect tab.texts(css(".summary p")) == [
      "3 households on 450 m² in Jungu, Begnas",
      "3 households on 1,000 m² in Begnas, Jungu",
      "Sticky, for festivals",
      "Also called Aanadi",
      "5 households on 1,450 m² in Jungu, Begnas",
      "1 household reported both. It counts once, with its areas added.",
    ]

    tab.type("How do you know?", "Same grain")
    tab.click("Link these names")
    expect not tab.is_visible("Swap")
    expect tab.texts(css("#links li div > *"))
      == ["Aanadi is Anadi", "“Same grain”", "Seed bank, Mar 1, 2027"]
    expect rows_of(tab)[..2] == [
      "Aanadi | Anadi | 3 | Jungu, Begnas |  | Link…",
      "Anadi |  | 3 | Begnas, Jungu | Sticky, for festivals | Link…",
    ]

    tab.click("Separate Aanadi from Anadi")
    tab.click("Separate them")
    expect tab.is_visible("No names have been linked.") and rows_of(tab) == original
  })
}

test "an open dialog says when another curator has made the link" with scenarios, test_tabs {
  play(() => {
    us = Team.after_survey()
    tab = us.curator.open_tab("/names?crop={us.rice}")
    compare(tab, "Aanadi", "Anadi")
    _ = link_rice(us, "Anadi", "Aanadi")
    expect becomes_true(
      15s,
      () => tab.is_visible("Aanadi and Anadi are already counted as one variety."),
    )
    expect not tab.is_visible("Link these names")
    expect us.ann.open_tab("/names").is_visible("That screen is only for curators.")
  })
}

test "an open dialog keeps its names when their commonest spelling changes"
    with scenarios, test_tabs {
  play(() => {
    us = Team.after_survey()
    tab = us.curator.open_tab("/names?crop={us.rice}")
    compare(tab, "Aanadi", "Anadi")
    tab.type("How do you know?", "Same grain")
    spelling = each("ANADI", "AANADI")
    answers = answers_of("Rai", us.jungu, us.rice, List.filled(4, (spelling, 1)))
    _ = us.bo.send(Server.households.record(answers))
    expect becomes_true(15s, () => tab.texts(css(".summary h3")).has(spelling))
    expect tab.value("How do you know?") == "Same grain"

    tab.type("The other name", "aanadi")
    expect tab.is_visible("Aanadi and aanadi are already counted as one variety.")
  })
}

test "similar spellings are suggested until they're linked or dismissed" with scenarios, test_tabs {
  play(() => {
    us = Team.after_survey()
    tab = us.curator.open_tab("/")
    expect not tab.is_visible("Review Beans")
    tab.click("Review Rice")
    expect tab.texts(css("#suggestions li div")) == ["Aanadi and Anadi"]
    are_same = each(true, false)
    if are_same {
      tab.click("Compare Aanadi and Anadi")
      tab.click("Link these names")
    } else {
      tab.click("Not the same: Aanadi and Anadi")
    }

    expect tab.is_visible("There are no similar spellings to look at.")
    expect tab.is_visible("Aanadi is Anadi") == are_same
    tab.click("Collect")
    expect not tab.is_visible("Review Rice")
  })
}

test "a name keeps its spelling and description from earlier visits, but the latest come first"
    with scenarios, test_tabs {
  play(() => {
    (us, gurung, _) = first_visits()
    us.revisit(us.ann, gurung, [("KALO", 1), ("KALO", 1), ("seto", 1)], date: "2026-05-01")
    correct_visit(us.ann, gurung, 2, it => { it.plots[2].description = "White" })
    us.revisit(us.ann, gurung, [])
    expect rows_of(us.curator.open_tab("/names?crop={us.rice}"))
      == ["Kalo |  | 1 | Jungu |  | Link…", "seto |  | 0 |  | White | Link…"]
  })
}

test "a name has three different descriptions, beginning with those from latest visits"
    with scenarios, test_tabs {
  play(() => {
    (us, gurung, _) = first_visits()
    correct_visit(us.ann, gurung, 1, it => { it.plots[0].description = "Old" })
    var again = us.return_visit(List.filled(3, ("Kalo", 10)))
    for i, text in ["Black", "Black", "Tall"] { again.plots[i].description = text }
    us.ann.send(Server.households.revisit(gurung, again))
    tab = us.curator.open_tab("/names?crop={us.rice}")
    expect rows_of(tab) == ["Kalo |  | 2 | Begnas, Jungu | Black; Tall; Old | Link…"]

    correct_visit(us.ann, gurung, 2, it => { it.plots[1].description = "Early" })
    tab.reload()
    expect rows_of(tab) == ["Kalo |  | 2 | Begnas, Jungu | Black; Early; Tall | Link…"]
  })
}

test "a name is only heard in the villages that use it now" with scenarios, test_tabs {
  play(() => {
    (us, gurung, _) = first_visits()
    us.revisit(us.ann, gurung, [("Kaalo", 120)])
    expect rows_of(us.curator.open_tab("/names?crop={us.rice}"))
      == ["Kaalo |  | 1 | Begnas |  | Link…", "Kalo |  | 1 | Jungu |  | Link…"]
  })
}
