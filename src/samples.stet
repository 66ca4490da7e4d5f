// The seed that has been collected. A sample is kept under one local name, so it goes with that
// name when names are linked or separated.
import calls { Seen }
import time
import server/backend { Staff, Tx }
import ../share/interview { Remark }
import ../share/naming { Name, alphabetical, key_of }
import ./access
import ./crop_survey { CropSurvey }
import ./crops
import ./dates
import ./doubt { CheckedSample }
import ./figures
import ./state { Sample, State }
import ./villages

pub data NewSample { name: Name, village_id: Text, date: time.Date, label: Remark = "" }

pub data ShownSample {
  key id: Text,
  crop_id: Text,
  crop: Text,
  name: Text,
  village_id: Text,
  village: Text,
  date: time.Date,
  label: Text,
  is_in_doubt: Bool,
}

pub spec fn is_shown_rightly(db: State, shown: ShownSample) -> Bool {
  db.samples.row((shown.crop_id, shown.id)) is some(sample)
    and shown.name == sample.name
    and shown.is_in_doubt == is_doubted(db, shown.crop_id, sample)
}

spec fn is_doubted(db: State, crop_id: Str, sample: Sample) -> Bool {
  figures.is_in_doubt(sample, access.saved_reports(db, crop_id))
}

fn show(db: State, crop_id: Str, checked: CheckedSample) -> ShownSample {
  CheckedSample { id, sample, is_in_doubt } = checked
  ShownSample {
    id,
    crop_id,
    crop: crops.find(db, crop_id).name,
    name: sample.name,
    village_id: sample.village_id,
    village: villages.find(db, sample.village_id).name,
    date: sample.date,
    label: sample.label,
    is_in_doubt,
  }
}

fn latest_first(listed: [ShownSample]) -> List<ShownSample> {
  claim is_permutation(result, listed)

  listed.sorted_by(sample => sample.date).reversed()
}

pub fn of_variety(db: State, survey: CropSurvey, name_key: Str) -> List<ShownSample> {
  proved require survey.is_read_from(db, survey.crop.id)
  claim if db.is_valid() { succeeds }
  claim if succeeds {
    every shown in result { is_shown_rightly(db, shown) }
  }

  found = survey.samples.filter(it => survey.variety_called(it.sample.name) == name_key)
  latest_first(found.map(checked => show(db, survey.crop.id, checked)))
}

export query list(curator: Staff, db: State) -> List<ShownSample> {
  claim if db.is_valid() { succeeds }

  // It has every sample, and says rightly which are in doubt.
  claim if succeeds {
    every shown in result { is_shown_rightly(db, shown) }
  }

  claim if succeeds and db.is_valid() {
    every key: (Text, Text) {
      if db.samples.row(key) is not none { result.any(it => (it.crop_id, it.id) == key) }
    }
  }

  var listed = List<ShownSample>()
  crop_ids = db.crops.all().keys()
  for at, crop_id in crop_ids {
    invariant every shown in listed { is_shown_rightly(db, shown) }
    invariant every key: (Text, Text) {
      if db.samples.row(key) is not none and crop_ids[..at].has(key.0) {
        listed.any(it => (it.crop_id, it.id) == key)
      }
    }

    if db.samples.count_under(crop_id) == 0 { continue }  // Its interviews needn't be read.
    found = doubt.samples_of(db, crop_id, access.reports(db, curator, crop_id))
    listed.append(found.map(checked => show(db, crop_id, checked)))
  }

  latest_first(listed)
}

export mutation record(
  curator: Staff,
  edit db: State,
  edit tx: Tx,
  crop_id: Text,
  sample: NewSample,
) -> Text {
  NewSample { name, village_id, date, label } = sample
  check_is_reported_in(CropSurvey(db, curator, crop_id), name, villages.find(db, village_id))
  dates.check(date, tx.now)
  id = tx.new_id()
  db.samples.insert((crop_id, id), Sample { name, village_id, date, label })
  id
}

// The names that a sample from this village can be moved to, in alphabetical order.
export query names_in_village(
  curator: Staff,
  db: State,
  crop_id: Text,
  village_id: Text,
) -> List<Text> {
  survey = CropSurvey(db, curator, crop_id)
  name_keys = Set.of(names_reported_in(survey, village_id))
  alphabetical(survey.spellings.keys().filter(it => name_keys.has(it)))
    .map(it => survey.spelling(it))
}

// Gives a sample in doubt another of its village's names.
// allow(mass-assignment): `seen` is only compared.
export mutation move(curator: Staff, edit db: State, seen: Seen<ShownSample>, name: Name) {
  claim if succeeds {
    (old db).samples.row((seen.value.crop_id, seen.value.id)) is some(was)
      and has_settled(old db, db, seen.value, was, Sample { ..was, name })
  }

  (crop_id, id) = (seen.value.crop_id, seen.value.id)
  survey = CropSurvey(db, curator, crop_id)
  sample = find_in_doubt(db, survey, seen)
  check_is_reported_in(survey, name, villages.find(db, sample.village_id))
  db.samples.put((crop_id, id), Sample { ..sample, name })
}

// Says that a sample in doubt is what its name says, so that it counts under that name for good.
// allow(mass-assignment): what's sent is only compared.
export mutation confirm(curator: Staff, edit db: State, seen: Seen<ShownSample>) {
  claim if succeeds {
    (old db).samples.row((seen.value.crop_id, seen.value.id)) is some(was)
      and has_settled(old db, db, seen.value, was, Sample { ..was, is_confirmed: true })
  }

  (crop_id, id) = (seen.value.crop_id, seen.value.id)
  sample = find_in_doubt(db, CropSurvey(db, curator, crop_id), seen)
  db.samples.put((crop_id, id), Sample { ..sample, is_confirmed: true })
}

// That sample was in doubt, and has been replaced by one that isn't. No other has changed.
spec fn has_settled(
  before: State,
  after: State,
  shown: ShownSample,
  was: Sample,
  now: Sample,
) -> Bool {
  key = (shown.crop_id, shown.id)
  is_doubted(before, shown.crop_id, was)
    and not is_doubted(after, shown.crop_id, now)
    and identical(after.samples.row(key), some(now))
    and after.samples.differs_only_at(before.samples, key)
}

fn find_in_doubt(db: State, survey: CropSurvey, seen: Seen<ShownSample>) -> Sample {
  checked = survey.samples.first_where(it => it.id == seen.value.id)
    else fail calls.not_found("That sample has been removed.")
  if not checked.is_in_doubt { fail calls.invalid("That sample isn't in doubt.") }
  seen.check_unchanged(show(db, survey.crop.id, checked))
  checked.sample
}

// For a mistake, or for seed that didn't sprout. An id always means the same seed, so it's enough.
export mutation remove(_: Staff, edit db: State, crop_id: Text, id: Text) {
  if not db.samples.has((crop_id, id)) {
    fail calls.not_found("That sample has already been removed.")
  }

  db.samples.remove((crop_id, id))
}

// If a sample had another village's name for the variety, separating the two names would mark the
// wrong one as collected.
fn check_is_reported_in(survey: CropSurvey, name: Str, village: villages.Village) {
  if not names_reported_in(survey, village.id).has(key_of(name)) {
    fail calls.invalid("No household in {village.name} reports the name {name}.")
  }
}

// Gives the key of each plot's name. Earlier visits count, since giving a variety up doesn't change
// what's in the bag.
fn names_reported_in(survey: CropSurvey, village_id: Str) -> List<Text> {
  claim every name_key: Text {
    result.has(name_key)
      == survey.reports.any(it => it.village_id == village_id and figures.has_name(it, name_key))
  }

  survey.reports.flat_map(report => {
    if report.village_id == village_id { report.name_keys() } else { [] }
  })
}
