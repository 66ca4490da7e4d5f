// The lemmas that doubt.stet's claims need, and what follows from them.
part of doubt

spec fn backs(report: Report, sample: Sample) -> Bool {
  opaque
  report.village_id == sample.village_id and figures.has_name(report, key_of(sample.name))
}

proof fn report_vouches_as_row_does(stored: Private<History>, crop_id: Str, sample: Sample) {
  claim vouches(stored, crop_id, sample)
    == (access.allowed_report(stored, crop_id) is some(report) and backs(report, sample))
}

// Unless a curator confirms it, a sample only counts while some visit in its own village has that
// crop under that name.
pub proof fn only_a_saved_interview_vouches(db: State, crop_id: Str, sample: Sample) {
  require not sample.is_confirmed
  claim figures.is_in_doubt(sample, access.saved_reports(db, crop_id)) != any id: Text {
    db.households.row(id) is some(stored) and vouches(stored, crop_id, sample)
  }

  spec rows = db.households.entries()
  spec reports = access.saved_reports(db, crop_id)
  prove every row in rows {
    vouches(row.1, crop_id, sample)
      == (access.allowed_report(row.1, crop_id) is some(report) and backs(report, sample))
  } by {
    report_vouches_as_row_does(row.1, crop_id, sample)
  }

  prove figures.is_in_doubt(sample, reports) != reports.any(it => backs(it, sample))
  prove reports.any(it => backs(it, sample)) == rows.any(row => vouches(row.1, crop_id, sample))
}

spec fn vouches(stored: Private<History>, crop_id: Str, sample: Sample) -> Bool {
  opaque
  access.history_in(stored) is some(saved)
    and saved.village_id == sample.village_id
    and any visit in saved.visits {
      visit.plots.any(plot => plot.crop_id == crop_id and key_of(plot.name) == key_of(sample.name))
    }
}
