// Who may see what of a household. Interviews are saved as private rows, so queries and mutations
// can only read them through this file.
import calls
import server/backend { Staff, User }
import server/private_rows { Private }
import ../share/interview { Interview, Plot }
import ./state { State }

// Returns none if someone else held the interview, even for a curator.
pub fn own(user: User, stored: Private<Interview>) -> read Interview? {
  from stored
  claim (result is not none) == (stored.owner == user.id)

  stored.read(private_rows.read_as(user.id))
}

// The refusal is the same whether the household is someone else's or doesn't exist.
pub fn own_interview(db: State, user: User, id: Str) -> Interview {
  if db.households.get(id) is some(stored) and own(user, stored) is some(found) { return found }
  fail calls.not_found("That isn't one of your households. It may have been withdrawn.")
}

// By the household's id.
pub fn own_interviews(db: State, user: User) -> Map<Text, Interview> {
  ids = db.households.all_with_key(it => it.officer, user.id).keys()
  Map.of(ids, id => (id, own_interview(db, user, id)))
}

// What a curator may know of a household, for one crop. `seed_donor` is the household's name.
pub data Report { officer_id: Text, village_id: Text, seed_donor: Text?, plots: List<Plot> }

// Only the server makes a Staff, and only for a curator.
pub fn reports(db: State, _curator: Staff, crop_id: Str) -> List<Report> {
  db.households.all_with_key(it => it.crop, crop_id).map(row => {
    stored = row.value()
    answers = stored.read(private_rows.read_as(stored.owner)) else panic("that's its owner")
    report_of(stored.owner, answers, crop_id)
  })
}

fn report_of(officer_id: Str, answers: Interview, crop_id: Str) -> Report {
  claim (result.seed_donor is not none) == answers.offers_seed

  Report {
    officer_id,
    village_id: answers.village_id,
    seed_donor: if answers.offers_seed { answers.household } else { none },
    plots: answers.plots.filter(plot => plot.crop_id == crop_id),
  }
}
