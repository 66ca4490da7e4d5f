// The lemmas that whereabouts.stet's claims need.
part of whereabouts

// Each share has its village's figures, and a village that has no share has no growers.
pub spec fn are_growing_villages(shares: [VillageShare], survey: CropSurvey, variety: Str) -> Bool {
  opaque
  CropSurvey { villages, reports, names, .. } = survey
  shares.all(it => is_tally_of(it.grown, in_village(reports, it.id), names, variety))
    and every village in villages {
      shares.any(it => it.id == village.id)
        or growers(in_village(reports, village.id), names, variety) == 0
    }
}

pub proof fn shares_are_growing_villages(shares: [VillageShare], survey: CropSurvey, variety: Str) {
  require figures.are_shares_of(shares, survey.villages, survey.reports, survey.names, variety)
    or (shares.is_empty() and growers(survey.reports, survey.names, variety) == 0)
  claim are_growing_villages(shares, survey, variety)

  prove every village in survey.villages { survey.villages.count(it => it.id == village.id) > 0 }
}

proof fn no_growers_tally(there: [Report], names: Grouping, variety: Str) {
  require growers(there, names, variety) == 0
  claim is_tally_of(Tally {}, there, names, variety)
}

spec fn offers(report: Report, names: Grouping, variety: Str, name: Str) -> Bool {
  opaque
  report.seed_donor == name and grows(figures.plots_now(report), names, variety)
}

spec fn are_leads_of(found: Leads?, there: [Report], names: Grouping, variety: Str) -> Bool {
  opaque
  leads = found else return not is_in_any_visit(there, names, variety)
  is_in_any_visit(there, names, variety)
    and is_last_seen(leads.last_seen, there, names, variety)
    and every name: Text {
      leads.seed_donors.has(name) == there.any(it => offers(it, names, variety, name))
    }
}

spec fn is_last_report(last: time.Date?, report: Report, names: Grouping, variety: Str) -> Bool {
  date = last else return not has_grown(report, names, variety)
  has_grown(report, names, variety)
    and grew_on(report, names, variety, date)
    and every day: time.Date {
      if grew_on(report, names, variety, day) { day <= date }
    }
}

// Whether a village's leads have gained one household, whose last report is on that date.
spec fn have_gained(
  before: Leads?,
  after: Leads?,
  last: time.Date?,
  report: Report,
  names: Grouping,
  variety: Str,
) -> Bool {
  date = last else return identical(after, before)
  after is some(leads)
    and leads.last_seen == max(before?.last_seen else date, date)
    and every name: Text {
      leads.seed_donors.has(name)
        == ((before is some(was) and was.seed_donors.has(name))
          or offers(report, names, variety, name))
    }
}

proof fn one_more_household(
  before: Leads?,
  after: Leads?,
  last: time.Date?,
  there: [Report],
  report: Report,
  names: Grouping,
  variety: Str,
) {
  require are_leads_of(before, there, names, variety), is_last_report(last, report, names, variety)
  require have_gained(before, after, last, report, names, variety)
  claim are_leads_of(after, there + [report], names, variety)

  prove every name: Text {
    if offers(report, names, variety, name) { has_grown(report, names, variety) }
  }

  prove every name: Text {
    if there.any(it => offers(it, names, variety, name)) { is_in_any_visit(there, names, variety) }
  }

  prove if after is some(leads) {
    is_last_seen(leads.last_seen, there + [report], names, variety)
  }
}
