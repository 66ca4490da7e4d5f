// The lemmas that whereabouts.stet's claims need, and what follows from them.
part of whereabouts

// Each share has its village's figures, and a village that has no share has no growers.
pub spec fn are_growing_villages(shares: [VillageShare], survey: CropSurvey, variety: Str) -> Bool {
  opaque
  CropSurvey { villages, reports, names, .. } = survey
  shares.all(it => is_tally_of(it.grown, in_village(reports, it.id), names, variety))
    and every village in villages {
      shares.any(it => it.id == village.id)
        or growers(in_village(reports, village.id), names, variety) == 0
    }
}

pub proof fn shares_are_growing_villages(shares: [VillageShare], survey: CropSurvey, variety: Str) {
  require figures.are_shares_of(shares, survey.villages, survey.reports, survey.names, variety)
    or (shares.is_empty() and growers(survey.reports, survey.names, variety) == 0)
  claim are_growing_villages(shares, survey, variety)

  prove every village in survey.villages { survey.villages.count(it => it.id == village.id) > 0 }
}

proof fn no_growers_tally(there: [Report], names: Grouping, variety: Str) {
  require growers(there, names, variety) == 0
  claim is_tally_of(Tally {}, there, names, variety)
}

spec fn are_donors_of(donors: [Text], there: [Report], names: Grouping, variety: Str) -> Bool {
  every name: Text {
    donors.has(name)
      == there.any(it => it.seed_donor == name and grows(figures.plots_now(it), names, variety))
  }
}

// Nobody is sent for a crop that isn't there, or to a household that may no longer want to be
// asked.
pub proof fn a_village_that_gave_it_up_has_nothing(
  location: Location,
  there: [Report],
  names: Grouping,
  variety: Str,
) {
  require figures.is_location_of(location, there, names, variety)
  require every report in there { not grows(figures.plots_now(report), names, variety) }
  claim location.grown.households == 0
    and location.grown.land == 0
    and location.seed_donors.is_empty()
}
