import calls { Edit, Seen }
import server/scenarios
import ../share/area { whole_square_meters }
import ../share/interview { Interview }
import ./households
import ./leavers
import ./links { link_rice }
import ./main { play }
import ./people { id_of }
import ./results
import ./samples { NewSample, sample_of }
import ./team { Team }

// A curator has recorded a sample of Kalo from Begnas, labelled A1.
fn with_a1() -> Team {
  us = Team.with_kalo()
  a1 = NewSample { ..sample_of("Kalo", us.begnas), label: "A1" }
  _ = us.curator.send(Server.samples.record(us.rice, a1))
  us
}

fn correct_gurungs(us: Team, correct: fn(edit Interview)) {
  gurungs = copy us.ann.send(Server.households.mine())[0]
  var answers = copy gurungs.answers
  correct(edit answers)
  _ = us.ann.send(Server.households.correct(gurungs.id, Edit.of(gurungs.answers, answers)))
}

fn correct_gurungs_rice(us: Team, name: Str) {
  correct_gurungs(us, answers => { answers.plots[0].name = name })
}

fn withdraw_gurungs(us: Team) {
  us.ann.send(Server.households.withdraw(Seen.of(us.ann.send(Server.households.mine())[0])))
}

// Gives each variety that isn't collected, with its households and square meters.
fn to_collect(us: Team) -> List<Text> {
  found = us.curator.send(Server.results.overview()).varieties.filter(it => not it.is_collected)
  found.map(it => "{it.name} {it.grown.households} {whole_square_meters(it.grown.land)}")
}

test "a sample whose name is corrected doesn't mark another village's variety as collected"
    with scenarios {
  play(() => {
    us = with_a1()
    expect to_collect(us).is_empty()
    correct_gurungs_rice(us, "Seto")
    expect to_collect(us) == ["Kalo 1 100", "Seto 1 200"]
  })
}

type Cause = other_village | other_crop | withdrawn | withdrawn_by_curator | all_removed

test "a sample stops counting however its village comes to lose its name" with scenarios {
  play(() => {
    us = with_a1()
    (cause, ann_id) = (each(Cause.all), id_of(us.curator, "ann"))
    if cause is :withdrawn_by_curator | :all_removed {
      us.curator.send(Server.people.set_disabled(ann_id, true))
      expect to_collect(us).is_empty()
    }

    match cause {
      :other_village => correct_gurungs(us, answers => { answers.village_id = us.jungu })
      :other_crop => correct_gurungs(us, answers => { answers.plots[0].crop_id = us.beans })
      :withdrawn => withdraw_gurungs(us)
      :withdrawn_by_curator =>
        us.curator.send(Server.leavers.withdraw_household(ann_id, us.begnas, "Gurung"))
      :all_removed => {
        us.curator.send(
          Server.leavers.remove_all(Seen.of(us.curator.send(Server.leavers.find(ann_id))))
        )
      }
    }

    expect to_collect(us)[0] == if cause is :other_village { "Kalo 2 300" } else { "Kalo 1 100" }
  })
}

test "a linked name doesn't lift the doubt, but a new report of the name does" with scenarios {
  play(() => {
    us = with_a1()
    correct_gurungs_rice(us, "Seto")
    _ = link_rice(us, "Seto", "Kalo")
    expect to_collect(us) == ["Kalo 2 300"]
    us.record_rice(us.bo, "Thapa", us.begnas, "KALO", 10)
    expect to_collect(us).is_empty()
  })
}
