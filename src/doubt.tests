import calls { Edit }
import server/scenarios
import ../share/area { whole_square_meters }
import ./households
import ./main { play }
import ./results
import ./samples { NewSample, sample_of }
import ./team { Team }

// A curator has recorded a sample of Kalo from Begnas, labelled A1.
fn with_a1() -> Team {
  us = Team.with_kalo()
  a1 = NewSample { ..sample_of("Kalo", us.begnas), label: "A1" }
  _ = us.curator.send(Server.samples.record(us.rice, a1))
  us
}

fn correct_gurungs_rice(us: Team, name: Str) {
  gurungs = copy us.ann.send(Server.households.mine())[0]
  var answers = copy gurungs.answers
  answers.plots[0].name = name
  _ = us.ann.send(Server.households.correct(gurungs.id, Edit.of(gurungs.answers, answers)))
}

// Gives each variety that isn't collected, with its households and square meters.
fn to_collect(us: Team) -> List<Text> {
  found = us.curator.send(Server.results.overview()).varieties.filter(it => not it.is_collected)
  found.map(it => "{it.name} {it.grown.households} {whole_square_meters(it.grown.land)}")
}

test "a sample whose name is corrected doesn't mark another village's variety as collected"
    with scenarios {
  play(() => {
    us = with_a1()
    expect to_collect(us).is_empty()
    correct_gurungs_rice(us, "Seto")
    expect to_collect(us) == ["Kalo 1 100", "Seto 1 200"]
  })
}
