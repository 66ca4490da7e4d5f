import calls { ExportCall, Seen }
import tasks
import test_tabs { BrowserTab, css }
import server/scenarios { anonymous, kill, start }
import ../share/interview { Plot }
import ./households
import ./leavers
import ./main { play }
import ./people { id_of, invited }
import ./readings { rows_of, uncollected }
import ./samples { NewSample, ShownSample }
import ./team { Team, correct_visit, first_visits, link_rice, sample_of, seen_household }

// A curator has recorded a sample of Kalo from Begnas, labelled A1. It also gives the Gurungs' id.
fn with_a1() -> (Team, Text) {
  (us, gurung, _) = first_visits(offers_seed: false)
  a1 = NewSample { ..sample_of("Kalo", us.begnas), label: "A1" }
  _ = us.curator.send(Server.samples.record(us.rice, a1))
  (us, gurung)
}

fn rename_rice(us: Team, gurung: Str, name: Str) {
  correct_visit(us.ann, gurung, 1, it => { it.plots[0].name = name })
}

fn withdraw(us: Team, gurung: Str) {
  us.ann.send(Server.households.withdraw(seen_household(us.ann, gurung)))
}

// A1, as a curator is shown it now.
fn a1_of(us: Team) -> Seen<ShownSample> { Seen.of(us.curator.send(Server.samples.list())[0]) }

// The ways to settle a doubt.
fn settlements(seen: Seen<ShownSample>) -> List<ExportCall<()>> {
  [Server.samples.confirm(seen), Server.samples.move(seen, "Seto")]
}

test "a sample whose name is corrected doesn't mark another village's variety as collected"
    with scenarios {
  play(() => {
    (us, gurung) = with_a1()
    expect uncollected(us).is_empty()
    rename_rice(us, gurung, "Seto")
    expect uncollected(us) == ["Rice Kalo 1 100 few_small", "Rice Seto 1 200 few_small"]
  })
}

type Cause = other_village | other_crop | withdrawn | withdrawn_by_curator | all_removed

test "a sample stops counting however its village comes to lose its name" with scenarios {
  play(() => {
    (us, gurung) = with_a1()
    (cause, ann_id) = (each(Cause.all), id_of(us.curator, "ann"))
    if cause is :withdrawn_by_curator | :all_removed {
      us.curator.send(Server.people.set_disabled(ann_id, true))
      expect uncollected(us).is_empty()
    }

    match cause {
      :other_village =>
        correct_visit(us.ann, gurung, 1, answers => { answers.village_id = us.jungu })
      :other_crop =>
        correct_visit(us.ann, gurung, 1, answers => { answers.plots[0].crop_id = us.beans })
      :withdrawn => withdraw(us, gurung)
      :withdrawn_by_curator =>
        us.curator.send(Server.leavers.withdraw_household(ann_id, us.begnas, "Gurung"))
      :all_removed => {
        us.curator.send(
          Server.leavers.remove_all(Seen.of(us.curator.send(Server.leavers.find(ann_id))))
        )
      }
    }

    expect uncollected(us)[0]
      == if cause is :other_village {
        "Rice Kalo 2 300 few_small"
      } else {
        "Rice Kalo 1 100 few_small"
      }
  })
}

test "a linked name doesn't lift the doubt, but a new report of the name does" with scenarios {
  play(() => {
    (us, gurung) = with_a1()
    rename_rice(us, gurung, "Seto")
    _ = link_rice(us, "Seto", "Kalo")
    expect uncollected(us) == ["Rice Kalo 2 300 few_small"]
    us.record_rice(us.bo, "Thapa", us.begnas, "KALO", 10)
    expect uncollected(us).is_empty()
  })
}

// Reads the name, source, label and any badge of each sample in one of the page's lists.
fn samples_in(tab: BrowserTab, list: Str) -> Text {
  parts = tab.texts(css("{list} li strong, {list} li small, {list} li .muted, {list} li .badge"))
  parts.filter(it => not it.is_empty()).join(" | ")
}

test "a sample in doubt is labelled wherever it's shown, and collects nothing on any screen"
    with scenarios, test_tabs {
  play(() => {
    (us, gurung) = with_a1()
    us.record_rice(us.bo, "Jirel", us.jungu, "Ekle", 5)
    _ = us.curator.send(Server.samples.record(us.rice, sample_of("Ekle", us.jungu)))
    tab = us.curator.open_tab("/")
    expect not tab.is_visible("Samples in doubt") and not tab.is_visible("In doubt")

    rename_rice(us, gurung, "Seto")
    tab.reload()
    a1 = "Kalo | Rice from Begnas, Feb 25, 2027 | A1 | In doubt"
    expect samples_in(tab, "#doubts") == a1
    expect samples_in(tab, "#samples") == "Ekle | Rice from Jungu, Feb 25, 2027 | {a1}"
    expect tab.texts(css(".stats dd")) == ["2", "1 of 3", "3", "3"]
    expect rows_of(tab) == [
      "1 | Kalo | Rice | Collect first | 1 | 100 m² | Jungu (1)",
      "2 | Seto | Rice | Collect first | 1 | 200 m² | Begnas (1)",
    ]
    tab.click("Download")
    expect tab.downloads()[0].text().lines()[1..] == [
      "1,Kalo,Rice,Collect first,1,100,Jungu (1),0,0,No",
      "2,Seto,Rice,Collect first,1,200,Begnas (1),0,0,No",
    ]

    tab.click("Villages")
    expect tab.texts(css("[aria-label=Jungu] a")) == ["Kalo"]
    tab.visit("/boxes?crop={us.rice}")
    expect tab.texts(css(".box li:has(.badge) .variety-name")) == ["Ekle"]
    tab.click("Kalo")
    expect samples_in(tab, "#samples") == a1
  })
}

test "a sample in doubt is listed even when no interview is left, and can be removed"
    with scenarios, test_tabs {
  play(() => {
    (us, gurung) = with_a1()
    withdraw(us, gurung)
    us.bo.send(Server.households.withdraw(Seen.of(us.bo.send(Server.households.mine())[0])))
    tab = us.curator.open_tab("/")
    expect tab.is_visible("Start the survey") and tab.count(css("#doubts li")) == 1
    tab.click(css("#doubts [aria-label='Remove the Kalo sample from Begnas']"))
    tab.click("Remove")
    expect not tab.is_visible("Samples in doubt") and not tab.is_visible("In the seed bank")
  })
}

test "a confirmed sample counts for good" with scenarios, test_tabs {
  play(() => {
    (us, gurung) = with_a1()
    withdraw(us, gurung)
    doubted = a1_of(us)
    expect doubted.value.is_in_doubt and uncollected(us) == ["Rice Kalo 1 100 few_small"]

    tab = us.curator.open_tab("/")
    tab.click("Confirm the Kalo sample from Begnas")
    tab.click("Confirm it")
    expect tab.is_visible("The sample has been confirmed.")
      and not tab.is_visible("Samples in doubt")
    expect samples_in(tab, "#samples") == "Kalo | Rice from Begnas, Feb 25, 2027 | A1"
    kill()
    start([])
    expect uncollected(us).is_empty()

    us.record_rice(us.bo, "Thapa", us.begnas, "Seto", 10)
    for call in settlements(doubted) + settlements(a1_of(us)) {
      expect us.curator.send(call) fails e and e.message == "That sample isn't in doubt."
    }

    us.curator.send(Server.samples.remove(us.rice, doubted.value.id))
    expect uncollected(us) == ["Rice Seto 1 10 few_small", "Rice Kalo 1 100 few_small"]
  })
}

test "only a curator settles a doubt, and only while there is one" with scenarios {
  play(() => {
    (us, gurung) = with_a1()
    rename_rice(us, gurung, "Seto")
    doubted = a1_of(us)
    for call in settlements(doubted) {
      expect us.ann.send(call) fails e and e.kind is :forbidden
      expect anonymous().send(call) fails e and e.kind is :signed_out
    }

    us.record_rice(us.bo, "Thapa", us.begnas, "Kalo", 10)
    for call in settlements(doubted) {
      expect us.curator.send(call) fails e and e.message == "That sample isn't in doubt."
    }

    us.curator.send(Server.samples.remove(us.rice, doubted.value.id))
    for call in settlements(doubted) {
      expect us.curator.send(call) fails e and e.message == "That sample has been removed."
    }
  })
}

test "a sample in doubt moves to another of its village's names, and can fall into doubt again"
    with scenarios, test_tabs {
  play(() => {
    (us, gurung) = with_a1()
    rename_rice(us, gurung, "Seto")
    us.record_rice(us.bo, "Jirel", us.jungu, "Rato", 500)
    for name in ["Rato", "Kalo"] {
      expect us.curator.send(Server.samples.move(a1_of(us), name)) fails e
        and e.message == "No household in Begnas reports the name {name}."
    }

    tab = us.curator.open_tab("/")
    tab.click("Move the Kalo sample from Begnas")
    expect tab.texts(css("dialog option")) == ["Choose…", "Seto"]
    tab.type(css("dialog select"), "Seto")
    tab.click("Move it")
    expect tab.is_visible("The sample has been moved to Seto.")
      and not tab.is_visible("Samples in doubt")
    expect samples_in(tab, "#samples") == "Seto | Rice from Begnas, Feb 25, 2027 | A1"
    expect uncollected(us) == ["Rice Kalo 1 100 few_small", "Rice Rato 1 500 few_small"]

    withdraw(us, gurung)
    tab.reload()
    tab.click("Move the Seto sample from Begnas")
    expect tab.is_visible("Begnas reports no Rice now, so there's no name to move it to.")
    expect tab.is_disabled("Move it")
  })
}

test "a sample can't be moved to a name that its village only reports for another crop"
    with scenarios {
  play(() => {
    (us, gurung) = with_a1()
    correct_visit(us.ann, gurung, 1, answers => {
      answers.plots[0] = Plot { ..answers.plots[0], crop_id: us.beans, name: "Seto" }
    })

    expect us.curator.send(Server.samples.move(a1_of(us), "Seto")) fails e and e.kind is :invalid
  })
}

test "a curator can't settle a sample under a name that they weren't shown" with scenarios {
  play(() => {
    (us, gurung) = with_a1()
    rename_rice(us, gurung, "Rato")
    as_kalo = a1_of(us)
    us.curator.send(Server.samples.move(as_kalo, "Rato"))
    rename_rice(us, gurung, "Seto")
    for call in settlements(as_kalo) {
      expect us.curator.send(call) fails e and e.code == "changed_elsewhere"
    }
  })
}

test "of two curators who move and confirm a sample at once, one succeeds" with scenarios {
  play(() => {
    (us, gurung) = with_a1()
    rename_rice(us, gurung, "Seto")
    (curators, sent) = ([copy us.curator, invited("cy", :curator).0], settlements(a1_of(us)))
    replies = tasks.map_index(2, i => curators[i].post_call(sent[i]))
    expect replies.count(reply => reply.status() == 200) == 1
    expect uncollected(us)
      == if replies[0].status() == 200 {
        ["Rice Seto 1 200 few_small"]
      } else {
        ["Rice Kalo 1 100 few_small"]
      }
  })
}

test "giving a variety up leaves its sample in no doubt, but correcting that visit doesn't"
    with scenarios {
  play(() => {
    (us, gurung, _) = first_visits()
    _ = us.curator.send(Server.samples.record(us.rice, sample_of("Kalo", us.begnas)))
    us.revisit(us.ann, gurung, [])
    expect not a1_of(us).value.is_in_doubt and uncollected(us).is_empty()

    rename_rice(us, gurung, "Seto")
    expect a1_of(us).value.is_in_doubt and uncollected(us) == ["Rice Kalo 1 100 few_small"]
    expect us.curator.send(Server.samples.names_in_village(us.rice, us.begnas)) == ["Seto"]
    us.curator.send(Server.samples.move(a1_of(us), "Seto"))
    expect not a1_of(us).value.is_in_doubt
  })
}
