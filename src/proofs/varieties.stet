// The lemmas that varieties.stet's claims need.
part of varieties

proof fn villages_add_up(villages: [Village], reports: [Report], names: Grouping, variety: Str) {
  require has_each_village_once(villages, reports)
  claim villages.sum(it => growers(in_village(reports, it.id), names, variety))
    == growers(reports, names, variety)
  claim villages.sum(it => land(in_village(reports, it.id), names, variety))
    == land(reports, names, variety)

  if reports.size > 0 {
    villages_add_up(villages, reports[..reports.size - 1], names, variety)
    one_more_report(villages, reports, names, variety)
  }
}

// The last report adds its figures once for each time that its village is listed.
proof fn one_more_report(villages: [Village], reports: [Report], names: Grouping, variety: Str) {
  require reports.size > 0

  spec earlier = reports[..reports.size - 1]
  spec last = reports[reports.size - 1]
  spec times = villages.count(it => it.id == last.village_id)
  claim villages.sum(it => growers(in_village(reports, it.id), names, variety))
    == villages.sum(it => growers(in_village(earlier, it.id), names, variety))
      + times * Int(figures.grows(last.plots, names, variety))
  claim villages.sum(it => land(in_village(reports, it.id), names, variety))
    == villages.sum(it => land(in_village(earlier, it.id), names, variety))
      + times * figures.land_under(last.plots, names, variety)

  if villages.size > 0 {
    one_more_report(villages[..villages.size - 1], reports, names, variety)
  }
}
