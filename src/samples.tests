import test_tabs { css }
import server/scenarios { TestClient }
import ./links
import ./main { play }
import ./readings { collected }
import ./team { Team, day, first_visits, link_rice, sample_of }

test "collected seed takes a variety off the list, until the sample is removed"
    with scenarios, test_tabs {
  play(() => {
    tab = Team.after_survey().curator.open_tab("/")
    tab.click("Anadi")
    tab.click("Record collected seed")
    tab.type("Collected in", "Jungu")
    tab.type("Accession number", "NGRC-104")
    tab.click("Save")
    expect tab.is_visible("NGRC-104")

    tab.click("Collect")
    expect tab.texts(css("tbody .variety-name")) == ["Kalo", "Kalo", "Aanadi", "Ekle"]
    expect tab.texts(css(".stats dd")) == ["3", "1 of 5", "6", "6"]
    expect tab.texts(css("#samples small")) == ["Rice from Jungu, Mar 1, 2027"]
    tab.click("Remove the Anadi sample from Jungu")
    tab.click("Remove")
    expect tab.texts(css("tbody .variety-name")).has("Anadi")
  })
}

test "a sample stays with its own name and crop when names are separated"
    with scenarios, test_tabs {
  play(() => {
    us = Team.after_survey()
    id = link_rice(us, "Kalo", "Ekle")
    tab = us.curator.open_tab("/boxes/{us.rice}/variety?name=Ekle")
    tab.click("Record collected seed")
    tab.type("Collected in", "Jungu")  // It's only called Kalo there.
    tab.click("Save")
    expect collected(us) == ["Rice Ekle 2 3150 few_large"]
    us.curator.send(Server.links.separate(us.rice, id))
    expect collected(us) == ["Rice Kalo 1 150 few_small"]
  })
}

test "a sample needs a known name and village, and a day that has come" with scenarios {
  play(() => {
    us = Team.after_survey()
    good = sample_of("Kalo", us.jungu)
    mistakes: List<(NewSample, Text)> = [
      (NewSample { ..good, name: "Seto" }, "No household in Jungu reports the name Seto."),
      (NewSample { ..good, name: "Ekle" }, "No household in Jungu reports the name Ekle."),
      (NewSample { ..good, village_id: "nowhere" }, "That village is no longer in the survey."),
      (NewSample { ..good, date: day("2027-04-01") }, "That day hasn't come yet."),
    ]
    for (bad, reason) in mistakes {
      expect us.curator.send(Server.samples.record(us.rice, bad)) fails e and e.message == reason
    }

    expect us.ann.send(Server.samples.record(us.rice, good)) fails e and e.kind is :forbidden
  })
}

test "a bean and a rice that share a name share no figures or samples" with scenarios, test_tabs {
  play(() => {
    us = Team.after_survey()
    _ = us.curator.send(Server.samples.record(us.rice, sample_of("Kalo", us.jungu)))
    tab = us.curator.open_tab("/boxes?crop={us.rice}")
    expect tab.count(css(".box .badge")) == 1
    expect tab.has_text(css(".cell-few_small li:first-child"), "Collected")

    tab.click("Beans")
    expect not tab.is_visible("Collected")
    tab.click("Kalo")
    expect tab.is_visible("1 of 1") and not tab.is_visible("In the seed bank")
  })
}

test "seed can be recorded from a village that has given the variety up" with scenarios, test_tabs {
  play(() => {
    (us, gurung, _) = first_visits()
    us.revisit(us.ann, gurung, [("Seto", 10), ("Rato", 10)])
    _ = link_rice(us, "Seto", "Kalo")
    us.revisit(us.ann, gurung, [("Rato", 10)], date: "2026-12-01")
    tab = us.curator.open_tab("/boxes/{us.rice}/variety?name=Kalo")
    tab.click("Record collected seed")
    expect tab.texts(css("[name=village_id] option")) == ["Jungu", "Begnas"]
    expect tab.texts(css("[name=name] option")) == ["Kalo"]
    tab.type("Collected in", "Begnas")
    expect tab.texts(css("[name=name] option")) == ["Kalo", "Seto"]
    tab.type("Its name there", "Seto")
    tab.click("Save")
    expect tab.texts(css("#samples small")) == ["Rice from Begnas, Mar 1, 2027"]
    expect collected(us) == ["Rice Kalo 1 100 few_small"]
  })
}

test "the latest samples are listed first, and of one day's, the last recorded"
    with scenarios, test_tabs {
  play(() => {
    (us, _, _) = first_visits()
    recorded: List<(Text, Text, Text)> = [
      ("A1", us.begnas, "2026-12-01"),
      ("A2", us.jungu, "2026-12-01"),
      ("A3", us.jungu, "2026-11-01"),
    ]
    for (label, village_id, date) in recorded {
      sample = NewSample { name: "Kalo", village_id, date: day(date), label }
      _ = us.curator.send(Server.samples.record(us.rice, sample))
    }

    tab = us.curator.open_tab("/collect")
    expect tab.texts(css("#samples li > .muted")) == ["A2", "A1", "A3"]
    tab.visit("/boxes/{us.rice}/variety?name=Kalo")
    expect tab.texts(css("#samples li > .muted")) == ["A2", "A1", "A3"]
  })
}
