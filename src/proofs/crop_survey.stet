// The lemmas that crop_survey.stet's claims need.
part of crop_survey

spec fn is_farm_of(plantings: [Planting], plots: [Plot]) -> Bool {
  plantings.size == plots.size and every i, plot in plots {
    plantings[i].name == key_of(plot.name)
      and plantings[i].square_meters == plot.area.square_meters()
  }
}

spec fn are_farms_of(farms: [Farm], reports: [Report]) -> Bool {
  farms.size == reports.size
    and every i, report in reports { is_farm_of(farms[i].plantings, report.plots) }
}

proof fn farm_has_same_land(plantings: [Planting], plots: [Plot], names: Grouping, variety: Str) {
  require is_farm_of(plantings, plots)
  claim counting.grows(plantings, names, variety) == figures.grows(plots, names, variety)
  claim counting.land_under(plantings, names, variety) == figures.land_under(plots, names, variety)

  if plots.size > 0 {
    farm_has_same_land(plantings[..plots.size - 1], plots[..plots.size - 1], names, variety)
  }
}

proof fn farms_have_same_figures(farms: [Farm], reports: [Report], names: Grouping, variety: Str) {
  require are_farms_of(farms, reports)
  claim farms.count(it => counting.grows(it.plantings, names, variety))
    == growers(reports, names, variety)
  claim farms.sum(it => counting.land_under(it.plantings, names, variety))
    == land(reports, names, variety)

  if reports.size > 0 {
    last = reports.size - 1
    farms_have_same_figures(farms[..last], reports[..last], names, variety)
    farm_has_same_land(farms[last].plantings, reports[last].plots, names, variety)
  }
}

proof fn tally_counts_reports(farms: [Farm], reports: [Report], names: Grouping) {
  require are_farms_of(farms, reports)
  claim every variety: Text {
    farms.count(it => counting.grows(it.plantings, names, variety))
        == growers(reports, names, variety)
      and farms.sum(it => counting.land_under(it.plantings, names, variety))
        == land(reports, names, variety)
  } by {
    farms_have_same_figures(farms, reports, names, variety)
  }
}
