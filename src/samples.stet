// The seed that has been collected. A sample is kept under the local name that it was collected by,
// so it goes with that name when names are linked or separated.
import calls
import time
import server/backend { Staff, Tx }
import ../share/interview { Remark }
import ../share/naming { Name, key_of }
import ./crop_survey { CropSurvey }
import ./crops
import ./dates
import ./grouping { Grouping }
import ./state { Sample, State }
import ./villages

pub data NewSample { name: Name, village_id: Text, date: time.Date, label: Remark = "" }

pub data ShownSample {
  key id: Text,
  crop_id: Text,
  crop: Text,
  name: Text,
  village: Text,
  date: time.Date,
  label: Text,
}

// Gives the latest first.
pub fn all(db: State) -> List<ShownSample> {
  claim if db.is_valid() { succeeds }

  var listed = List<ShownSample>()
  for row in db.samples.all() {
    ((crop_id, id), sample) = (row.key(), row.value())
    listed.push(ShownSample {
      id,
      crop_id,
      crop: crops.find(db, crop_id).name,
      name: sample.name,
      village: villages.find(db, sample.village_id).name,
      date: sample.date,
      label: sample.label,
    })
  }

  listed.sorted_by(sample => sample.date).reversed()
}

export query list(_: Staff, db: State) -> List<ShownSample> { all(db) }

export mutation record(
  curator: Staff,
  edit db: State,
  edit tx: Tx,
  crop_id: Text,
  sample: NewSample,
) -> Text {
  NewSample { name, village_id, date, label } = sample
  check_is_grown_in(CropSurvey(db, curator, crop_id), name, villages.find(db, village_id))
  dates.check_has_come(date, tx.now)
  id = tx.new_id()
  db.samples.insert((crop_id, id), Sample { name, village_id, date, label })
  id
}

// For a mistake, or for seed that didn't sprout. A sample is never edited, so its id is enough.
export mutation remove(_: Staff, edit db: State, crop_id: Text, id: Text) {
  if not db.samples.has((crop_id, id)) {
    fail calls.not_found("That sample has already been removed.")
  }

  db.samples.remove((crop_id, id))
}

// If a sample had another village's name for the variety, separating the two names would mark the
// wrong one as collected.
fn check_is_grown_in(survey: CropSurvey, name: Str, village: villages.Village) {
  shares = survey.village_shares(Grouping())
  if shares.get(key_of(name))?.any(share => share.id == village.id) != true {
    fail calls.invalid("No household in {village.name} reports the name {name}.")
  }
}
