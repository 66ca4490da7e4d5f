// The seed that has been collected. A sample is kept under one local name, so it goes with that
// name when names are linked or separated.
import calls { Seen }
import time
import server/backend { Staff, Tx }
import ../share/interview { Remark }
import ../share/naming { Name, key_of }
import ./access
import ./crop_survey { CropSurvey }
import ./crops
import ./dates
import ./doubt { CheckedSample }
import ./state { Sample, State }
import ./villages

pub data NewSample { name: Name, village_id: Text, date: time.Date, label: Remark = "" }

pub data ShownSample {
  key id: Text,
  crop_id: Text,
  crop: Text,
  name: Text,
  village_id: Text,
  village: Text,
  date: time.Date,
  label: Text,
  is_in_doubt: Bool,
}

fn show(db: State, crop_id: Str, checked: CheckedSample) -> ShownSample {
  CheckedSample { id, sample, is_in_doubt } = checked
  ShownSample {
    id,
    crop_id,
    crop: crops.find(db, crop_id).name,
    name: sample.name,
    village_id: sample.village_id,
    village: villages.find(db, sample.village_id).name,
    date: sample.date,
    label: sample.label,
    is_in_doubt,
  }
}

fn latest_first(listed: [ShownSample]) -> List<ShownSample> {
  listed.sorted_by(sample => sample.date).reversed()
}

pub fn of_survey(db: State, survey: CropSurvey) -> List<ShownSample> {
  latest_first(survey.samples.map(checked => show(db, survey.crop.id, checked)))
}

export query list(curator: Staff, db: State) -> List<ShownSample> {
  claim if db.is_valid() { succeeds }

  var listed = List<ShownSample>()
  for crop_id in db.crops.all().keys() {
    if db.samples.count_under(crop_id) == 0 { continue }  // Its interviews needn't be read.
    found = doubt.samples_of(db, crop_id, access.reports(db, curator, crop_id))
    listed.append(found.map(checked => show(db, crop_id, checked)))
  }

  latest_first(listed)
}

export mutation record(
  curator: Staff,
  edit db: State,
  edit tx: Tx,
  crop_id: Text,
  sample: NewSample,
) -> Text {
  NewSample { name, village_id, date, label } = sample
  check_is_grown_in(CropSurvey(db, curator, crop_id), name, villages.find(db, village_id))
  dates.check_has_come(date, tx.now)
  id = tx.new_id()
  db.samples.insert((crop_id, id), Sample { name, village_id, date, label })
  id
}

// The names that a sample from this village can be moved to, in alphabetical order.
export query names_in_village(
  curator: Staff,
  db: State,
  crop_id: Text,
  village_id: Text,
) -> List<Text> {
  survey = CropSurvey(db, curator, crop_id)
  name_keys = Set.of(names_reported_in(survey, village_id))
  survey.spellings.keys().filter(it => name_keys.has(it)).sorted().map(it => survey.spelling(it))
}

// Gives a sample in doubt another of its village's names.
// allow(mass-assignment): `seen` is only compared.
export mutation move(curator: Staff, edit db: State, seen: Seen<ShownSample>, name: Name) {
  (crop_id, id) = (seen.value.crop_id, seen.value.id)
  survey = CropSurvey(db, curator, crop_id)
  sample = find_in_doubt(db, survey, seen)
  check_is_grown_in(survey, name, villages.find(db, sample.village_id))
  db.samples.put((crop_id, id), Sample { ..sample, name })
}

// Says that a sample in doubt is what its name says, so that it counts under that name for good.
// allow(mass-assignment): what's sent is only compared.
export mutation confirm(curator: Staff, edit db: State, seen: Seen<ShownSample>) {
  (crop_id, id) = (seen.value.crop_id, seen.value.id)
  sample = find_in_doubt(db, CropSurvey(db, curator, crop_id), seen)
  db.samples.put((crop_id, id), Sample { ..sample, is_confirmed: true })
}

fn find_in_doubt(db: State, survey: CropSurvey, seen: Seen<ShownSample>) -> Sample {
  checked = survey.samples.first_where(it => it.id == seen.value.id)
    else fail calls.not_found("That sample has been removed.")
  if not checked.is_in_doubt { fail calls.invalid("That sample isn't in doubt.") }
  seen.check_unchanged(show(db, survey.crop.id, checked))
  checked.sample
}

// For a mistake, or for seed that didn't sprout. An id always means the same seed, so it's enough.
export mutation remove(_: Staff, edit db: State, crop_id: Text, id: Text) {
  if not db.samples.has((crop_id, id)) {
    fail calls.not_found("That sample has already been removed.")
  }

  db.samples.remove((crop_id, id))
}

// If a sample had another village's name for the variety, separating the two names would mark the
// wrong one as collected.
fn check_is_grown_in(survey: CropSurvey, name: Str, village: villages.Village) {
  if not names_reported_in(survey, village.id).has(key_of(name)) {
    fail calls.invalid("No household in {village.name} reports the name {name}.")
  }
}

// Gives the key of each plot's name.
fn names_reported_in(survey: CropSurvey, village_id: Str) -> List<Text> {
  survey.reports.flat_map(report => {
    if report.village_id == village_id { report.plots.map(plot => key_of(plot.name)) } else { [] }
  })
}
