// Small surveys for the scenes to start from, and the changes that they make to them. For reading
// the outcome, see readings.tests.
import calls { Edit, Seen }
import time
import server/scenarios { TestClient }
import ../share/area { Area, Thousandths }
import ../share/interview { Interview, Plot, Visit }
import ./account { signed_in }
import ./crops
import ./households { Household }
import ./links { Pair, Proposal }
import ./people { invited }
import ./samples { NewSample, ShownSample }
import ./villages

// A curator, two officers, and the ids of two crops and two villages.
pub data Team {
  curator: TestClient,
  ann: TestClient,
  bo: TestClient,
  rice: Text,
  beans: Text,
  begnas: Text,
  jungu: Text,
}

pub fn Team.new() -> Team {
  curator = signed_in("curator")
  Team {
    ann: invited("ann").0,
    bo: invited("bo").0,
    rice: curator.send(Server.crops.add("Rice")),
    beans: curator.send(Server.crops.add("Beans")),
    begnas: curator.send(Server.villages.add("Begnas")),
    jungu: curator.send(Server.villages.add("Jungu")),
    curator,
  }
}

pub fn day(text: Str) -> time.Date { time.Date.parse(text) else panic("that's a date") }

// `grown` has each local name with its square meters.
pub fn answers_of(household: Str, village_id: Str, crop_id: Str, grown: [(Str, Int)]) -> Interview {
  var plots = List<Plot>()
  for id, (name, square_meters) in grown {
    land = Area { amount: Thousandths.units(square_meters * 1_000), unit: :square_meters }
    plots.push(Plot { id, crop_id, name, area: land })
  }

  date = day("2027-02-20")
  Interview { has_agreed: true, offers_seed: false, household, village_id, date, plots }
}

// The Gurungs of Begnas, who grow one rice.
pub fn Team.gurungs(self) -> Interview { answers_of("Gurung", @begnas, @rice, [("Anadi", 300)]) }

pub fn Team.record_rice(
  self,
  officer: TestClient,
  household: Str,
  village_id: Str,
  name: Str,
  square_meters: Int,
) {
  answers = answers_of(household, village_id, @rice, [(name, square_meters)])
  _ = officer.send(Server.households.record(answers))
}

// Six households. The Gurungs report both Anadi and Aanadi, and the Thapas have two plots of Anadi.
// Kalo is the name of a rice and of a bean. Only the Gurungs offer seed.
pub fn Team.after_survey() -> Team {
  us = Team()
  var gurung = answers_of("Gurung", us.begnas, us.rice, [
    ("Anadi", 300), ("Aanadi", 200), ("Mansuli", 1_000), ("Kalo", 20),
  ])
  gurung.offers_seed = true
  gurung.plots[0].description = "Sticky, for festivals"
  gurung.plots[3].crop_id = us.beans
  by_ann = [
    gurung,
    answers_of("Thapa", us.begnas, us.rice, [("anadi ", 100), ("Anadi", 100), ("Mansuli", 2_000)]),
    answers_of("Poudel", us.begnas, us.rice, [("Ekle", 3_000), ("Mansuli", 3_000)]),
  ]
  by_bo = [
    answers_of("Jirel", us.jungu, us.rice, [("Anadi", 500), ("Mansuli", 4_000)]),
    answers_of("Sherpa", us.jungu, us.rice, [("Aanadi", 150), ("Mansuli", 5_000)]),
    answers_of("Tamang", us.jungu, us.rice, [("Aanadi", 100), ("Kalo", 150)]),
  ]

  for answers in by_ann { _ = us.ann.send(Server.households.record(answers)) }
  for answers in by_bo { _ = us.bo.send(Server.households.record(answers)) }
  us
}

pub fn seen_household(officer: TestClient, id: Str) -> Seen<Household> {
  Seen.of(officer.send(Server.households.one(id)))
}

// On 2025-11-01, Ann's Gurungs in Begnas and Bo's Rais in Jungu each grow the rice Kalo, on 200 m²
// and 100 m². Only the Gurungs may offer seed. It also gives the ids of the Gurungs and the Rais.
pub fn first_visits(offers_seed: Bool = true) -> (Team, Text, Text) {
  us = Team()
  gurungs = Interview { ..us.first_visit("Gurung", us.begnas, [("Kalo", 200)]), offers_seed }
  gurung = us.ann.send(Server.households.record(gurungs))
  rai = us.bo.send(Server.households.record(us.first_visit("Rai", us.jungu, [("Kalo", 100)])))
  (us, gurung, rai)
}

pub fn Team.first_visit(self, household: Str, village_id: Str, grown: [(Str, Int)]) -> Interview {
  Interview { ..answers_of(household, village_id, @rice, grown), date: day("2025-11-01") }
}

pub fn Team.return_visit(self, grown: [(Str, Int)], date: Str = "2026-11-01") -> Visit {
  Visit { ..answers_of("Anyone", "", @rice, grown).visit(), date: day(date) }
}

pub fn Team.revisit(
  self,
  officer: TestClient,
  id: Str,
  grown: [(Str, Int)],
  date: Str = "2026-11-01",
) {
  officer.send(Server.households.revisit(id, @return_visit(grown, date: date)))
}

pub fn correct_visit(officer: TestClient, id: Str, number: Int, correct: fn(edit Interview)) {
  saved = officer.send(Server.households.one_visit(id, number))
  var answers = copy saved
  correct(edit answers)
  _ = officer.send(Server.households.correct(id, number, Edit.of(saved, answers)))
}

pub fn seen_proposal(curator: TestClient, crop_id: Str, name: Str, same_as: Str) -> Seen<Proposal> {
  Seen.of(curator.send(Server.links.preview(Pair { crop_id, name, same_as })).proposal)
}

// Returns the link's id.
pub fn link_rice(us: Team, name: Str, same_as: Str) -> Text {
  us.curator.send(Server.links.link(seen_proposal(us.curator, us.rice, name, same_as), ""))
}

pub fn sample_of(name: Str, village_id: Str) -> NewSample {
  NewSample { name, village_id, date: day("2027-02-25") }
}

pub fn seen_sample(curator: TestClient, id: Str) -> Seen<ShownSample> {
  listed = curator.send(Server.samples.list())
  Seen.of(listed.first_where(it => it.id == id) else panic("it isn't listed"))
}
