// The lemmas that doubt.stet's claims need.
part of doubt

spec fn backs(report: Report, sample: Sample) -> Bool {
  opaque
  report.village_id == sample.village_id and figures.has_name(report, key_of(sample.name))
}

proof fn report_vouches_as_row_does(stored: Private<History>, crop_id: Str, sample: Sample) {
  claim vouches(stored, crop_id, sample)
    == (access.allowed_report(stored, crop_id) is some(report) and backs(report, sample))
}
