// Which samples are in doubt. That's never saved, so it follows the interviews, whatever changes
// them.
part proofs/doubt

import server/private_rows { Private }
import ../share/naming { key_of }
import ./access { Report }
import ./figures
import ./history { History }
import ./state { Sample, State }

pub data CheckedSample { id: Text, sample: Sample, is_in_doubt: Bool }

// It has each saved sample of the crop and no other, and says rightly which are in doubt.
pub spec fn are_samples_of(
  listed: [CheckedSample],
  db: State,
  crop_id: Str,
  reports: [Report],
) -> Bool {
  are_right = every checked in listed {
    identical(db.samples.row((crop_id, checked.id)), some(checked.sample))
      and checked.is_in_doubt == figures.is_in_doubt(checked.sample, reports)
  }

  are_right and every key: (Text, Text) {
    if key.0 == crop_id and db.samples.row(key) is not none { listed.any(it => it.id == key.1) }
  }
}

// `reports` are all of those for this crop.
pub fn samples_of(db: State, crop_id: Str, reports: [Report]) -> List<CheckedSample> {
  claim are_samples_of(result, db, crop_id, reports)

  rows = db.samples.all().under(crop_id).to_list()
  missing = unreported(Set.of(rows.map(row => source_of(row.1))), reports)
  rows.map(((key, sample)) => CheckedSample {
    id: key.1,
    sample,
    is_in_doubt: not sample.is_confirmed and missing.has(source_of(sample)),
  })
}

// A village's id, and a local name's key.
type Source = (Text, Text)

fn source_of(sample: Sample) -> Source { (sample.village_id, key_of(sample.name)) }

// This goes through the reports only once, however many samples there are.
fn unreported(take sources: Set<Source>, reports: [Report]) -> Set<Source> {
  claim every source: Source {
    result.has(source) == ((old sources).has(source) and not is_reported(source, reports))
  }

  for at, report in reports {
    invariant every source: Source {
      sources.has(source) == ((old sources).has(source) and not is_reported(source, reports[..at]))
    }

    if sources.is_empty() { break }
    remove_reported(edit sources, report)
  }

  sources
}

fn remove_reported(edit sources: Set<Source>, report: Report) {
  claim every source: Source {
    is_its = report.village_id == source.0 and figures.has_name(report, source.1)
    sources.has(source) == ((old sources).has(source) and not is_its)
  }

  for name_key in report.name_keys() { _ = sources.swap_remove((report.village_id, name_key)) }
}

spec fn is_reported(source: Source, reports: [Report]) -> Bool {
  reports.any(report => report.village_id == source.0 and figures.has_name(report, source.1))
}
