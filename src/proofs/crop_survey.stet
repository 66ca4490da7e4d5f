// The lemmas that crop_survey.stet's claims need.
part of crop_survey

// Each plot has become a planting, with its name's key and its land.
spec fn is_farm_of(plantings: [Planting], plots: [Plot]) -> Bool {
  plantings.size == plots.size and every i, plot in plots {
    plantings[i].name == key_of(plot.name) and plantings[i].land == plot.area.billionths()
  }
}

spec fn are_farms_of(farms: [Farm], reports: [Report]) -> Bool {
  farms.size == reports.size
    and every i, report in reports { is_farm_of(farms[i].plantings, figures.plots_now(report)) }
}

proof fn farm_has_same_land(plantings: [Planting], plots: [Plot], names: Grouping, variety: Str) {
  require is_farm_of(plantings, plots)
  claim counting.grows(plantings, names, variety) == figures.grows(plots, names, variety)
  claim counting.land_under(plantings, names, variety) == figures.land_under(plots, names, variety)

  if plots.size > 0 {
    farm_has_same_land(plantings[..plots.size - 1], plots[..plots.size - 1], names, variety)
  }
}

proof fn farms_have_same_figures(farms: [Farm], reports: [Report], names: Grouping, variety: Str) {
  require are_farms_of(farms, reports)
  claim farms.count(it => counting.grows(it.plantings, names, variety))
    == growers(reports, names, variety)
  claim farms.sum(it => counting.land_under(it.plantings, names, variety))
    == land(reports, names, variety)

  if reports.size > 0 {
    last = reports.size - 1
    farms_have_same_figures(farms[..last], reports[..last], names, variety)
    farm_has_same_land(farms[last].plantings, figures.plots_now(reports[last]), names, variety)
  }
}

// What `tally` claims about farms is what figures.stet asks of their reports.
proof fn tally_counts_reports(farms: [Farm], reports: [Report], names: Grouping) {
  require are_farms_of(farms, reports)
  claim every variety: Text {
    farms.count(it => counting.grows(it.plantings, names, variety))
        == growers(reports, names, variety)
      and farms.sum(it => counting.land_under(it.plantings, names, variety))
        == land(reports, names, variety)
  } by {
    farms_have_same_figures(farms, reports, names, variety)
  }
}

// Whether a variety has gained this village's share, or is as it was if nobody there grows it.
spec fn has_gained(
  before: [VillageShare],
  after: [VillageShare],
  village: Village,
  counted: Tally?,
) -> Bool {
  grown = counted else return identical(after, before)
  identical(after, before + [VillageShare { id: village.id, name: village.name, grown }])
}

proof fn no_growers_no_land(reports: [Report], names: Grouping, variety: Str) {
  require growers(reports, names, variety) == 0
  claim land(reports, names, variety) == 0
}

proof fn one_more_village(
  before: [VillageShare],
  after: [VillageShare],
  counted: Tally?,
  villages: [Village],
  reports: [Report],
  names: Grouping,
  variety: Str,
) {
  require villages.size > 0

  spec village = villages[villages.size - 1]
  spec there = in_village(reports, village.id)

  require are_shares_of(before, villages[..villages.size - 1], reports, names, variety)
  require has_gained(before, after, village, counted)
  require if counted is some(grown) {
    grown.households > 0 and figures.is_tally_of(grown, there, names, variety)
  } else {
    growers(there, names, variety) == 0
  }

  claim are_shares_of(after, villages, reports, names, variety)

  if counted is none { no_growers_no_land(there, names, variety) }
}

spec fn has_shares(
  shares: Map<Text, List<VillageShare>>,
  villages: [Village],
  reports: [Report],
  names: Grouping,
) -> Bool {
  every variety: Text {
    are_shares_of(listed_under(shares, variety), villages, reports, names, variety)
  }
}

// One pass of `village_shares`, for the village at that position.
proof fn village_is_added(
  before: Map<Text, List<VillageShare>>,
  after: Map<Text, List<VillageShare>>,
  tallies: Map<Text, Tally>,
  farms: Map<Text, List<Farm>>,
  survey: CropSurvey,
  at: Int,
  names: Grouping,
) {
  require 0 <= at < survey.villages.size

  spec village = survey.villages[at]
  spec there = in_village(survey.reports, village.id)

  require has_shares(before, survey.villages[..at], survey.reports, names)
  require are_farms_of(listed_under(farms, village.id), there)
  require identical(tallies, tally(farms.get(village.id) else [], names))
  require every variety: Text {
    has_gained(
      listed_under(before, variety),
      listed_under(after, variety),
      village,
      tallies.get(variety),
    )
  }

  claim has_shares(after, survey.villages[..at + 1], survey.reports, names)

  tally_counts_reports(listed_under(farms, village.id), there, names)
  prove are_tallies_of(tallies, there, names)
  prove every variety: Text {
    are_shares_of(
      listed_under(after, variety),
      survey.villages[..at + 1],
      survey.reports,
      names,
      variety,
    )
  } by {
    one_more_village(
      listed_under(before, variety),
      listed_under(after, variety),
      tallies.get(variety),
      survey.villages[..at + 1],
      survey.reports,
      names,
      variety,
    )
  }
}

proof fn sorting_keeps_shares(
  unsorted: Map<Text, List<VillageShare>>,
  sorted: Map<Text, List<VillageShare>>,
  survey: CropSurvey,
  names: Grouping,
) {
  require has_shares(unsorted, survey.villages, survey.reports, names)
  require every variety: Text {
    is_permutation(listed_under(sorted, variety), listed_under(unsorted, variety))
  }

  claim every variety: Text {
    are_shares_of(listed_under(sorted, variety), survey.villages, survey.reports, names, variety)
  } by {
    order_is_ignored(
      listed_under(sorted, variety),
      listed_under(unsorted, variety),
      survey.villages,
      survey.reports,
      names,
      variety,
    )
  }
}

proof fn order_is_ignored(
  a: [VillageShare],
  b: [VillageShare],
  villages: [Village],
  reports: [Report],
  names: Grouping,
  variety: Str,
) {
  require is_permutation(a, b), are_shares_of(b, villages, reports, names, variety)
  claim are_shares_of(a, villages, reports, names, variety)
}
