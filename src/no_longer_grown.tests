import test_tabs { css }
import server/scenarios
import ./links { Pair }
import ./main { play }
import ./readings { counts, rows_of, trends_of }
import ./team { first_visits }
import ./variety_details

test "a variety that's no longer grown has no box, but has a screen where seed can be recorded"
    with scenarios, test_tabs {
  play(() => {
    (us, gurung, rai) = first_visits()
    us.revisit(us.ann, gurung, [])
    us.revisit(us.bo, rai, [])
    tab = us.curator.open_tab("/boxes?crop={us.rice}")
    expect tab.texts(css(".box-count")) == ["0", "0", "0", "0"]
    tab.click("Collect")
    expect tab.texts(css(".stats dd")) == ["0", "0 of 0", "0", "2"]
    expect tab.is_visible("No rare or slipping variety is waiting to be collected.")

    tab.visit("/boxes/{us.rice}/variety?name=kalo")
    expect tab.texts(css("h1")) == ["Kalo"] and tab.texts(css(".badge")) == ["No longer grown"]
    expect tab.texts(css(".stats dd"))
      == ["2 → 0", "Revisited households growing it", "2", "Begnas, Jungu"]
    tab.click("Record collected seed")
    tab.type("Collected in", "Begnas")
    tab.click("Save")
    expect tab.texts(css("#samples small")) == ["Rice from Begnas, Mar 1, 2027"]
    expect not tab.is_visible("In doubt") and not tab.received_text().contains("Gurung")
  })
}

test "a new spelling that looks like a loss is suggested, and linking it undoes the loss"
    with scenarios, test_tabs {
  play(() => {
    (us, gurung, rai) = first_visits()
    us.revisit(us.ann, gurung, [("Kaalo", 120)])
    expect trends_of(us)
      == ["Rice Kalo 1 100 few_small, 1 to 0, slipping", "Rice Kaalo 1 120 few_small, 0 to 1"]
    tab = us.curator.open_tab("/names?crop={us.rice}")
    tab.click("Compare Kaalo and Kalo")
    expect tab.texts(css(".summary .badge"))
      == ["Collect first", "Slipping", "Collect first", "Collect first"]

    us.revisit(us.bo, rai, [("Kaalo", 30)])
    expect trends_of(us) == ["Rice Kaalo 2 150 few_small, 0 to 2"]
    tab.visit("/collect")
    tab.click("Review Rice")
    tab.click("Compare Kalo and Kaalo")
    tab.click("Swap")
    expect tab.texts(css(".summary h3")) == ["Kaalo", "Kalo", "Together, as Kalo"]
    expect tab.texts(css(".summary .badge"))
      == ["Collect first", "No longer grown", "Collect first"]
    expect tab.is_visible("Once grown in Begnas, Jungu")
    tab.click("Link these names")
    expect trends_of(us) == ["Rice Kalo 2 150 few_small, 2 to 2"]

    tab.visit("/boxes/{us.rice}/variety?name=Kalo")
    expect rows_of(tab).size == 2
    tab.click("Separate Kaalo from Kalo")
    tab.click("Separate them")
    expect tab.is_visible("No longer grown") and counts(us) == ["Rice Kaalo 2 150 few_small"]
  })
}

test "two names that are no longer grown can be linked" with scenarios, test_tabs {
  play(() => {
    (us, gurung, rai) = first_visits()
    us.revisit(us.ann, gurung, [("Kaalo", 120)], date: "2026-05-01")
    us.revisit(us.ann, gurung, [])
    us.revisit(us.bo, rai, [])
    tab = us.curator.open_tab("/names?crop={us.rice}")
    tab.click("Compare Kaalo and Kalo")
    expect tab.is_visible("Together, they're still no longer grown.")
    tab.click("Link these names")
    tab.visit("/boxes/{us.rice}/variety?name=Kaalo")
    expect tab.texts(css("h1")) == ["Kalo"] and tab.texts(css("#names strong")) == ["Kaalo", "Kalo"]
  })
}

test "two replies keep their older word for such a variety" with scenarios {
  play(() => {
    (us, gurung, _) = first_visits()
    us.revisit(us.ann, gurung, [("Seto", 10)], date: "2026-05-01")
    us.revisit(us.ann, gurung, [])
    pair = Pair { crop_id: us.rice, name: "Seto", same_as: "Kalo" }
    expect us.curator.post_call(Server.links.preview(pair)).body.contains(`"lost":[{`)
    details = us.curator.post_call(Server.variety_details.by_name(us.rice, "Seto"))
    expect details.body.contains(`"standing":{"lost":`)
  })
}
