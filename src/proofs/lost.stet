// The lemmas that lost.stet's claims need.
part of lost

spec fn grew_earlier(report: Report, names: Grouping, variety: Str) -> Bool {
  report.earlier.any(it => figures.grows(it.plots, names, variety))
}

spec fn are_earlier_villages(
  found: Map<Text, Sightings>,
  reports: [Report],
  names: Grouping,
) -> Bool {
  every variety: Text {
    found.has(variety) == reports.any(it => grew_earlier(it, names, variety)) and every id: Text {
      has_village(found, variety, id)
        == reports.any(it => it.village_id == id and grew_earlier(it, names, variety))
    }
  }
}

spec fn has_village(found: Map<Text, Sightings>, variety: Str, id: Str) -> Bool {
  found.get(variety) is some(seen) and seen.village_ids.has(id)
}

spec fn have_gained(
  before: Map<Text, Sightings>,
  after: Map<Text, Sightings>,
  grown: [Text],
  village_id: Str,
) -> Bool {
  every variety: Text {
    after.has(variety) == (before.has(variety) or grown.has(variety)) and every id: Text {
      has_village(after, variety, id)
        == (has_village(before, variety, id) or (id == village_id and grown.has(variety)))
    }
  }
}

spec fn among(listed: [Village], ids: Set<Text>) -> [Village] {
  opaque
  listed.filter(village => ids.has(village.id))
}

proof fn same_villages(
  listed: [Village],
  ids: Set<Text>,
  reports: [Report],
  names: Grouping,
  variety: Str,
) {
  require every id: Text {
    ids.has(id) == reports.any(it => it.village_id == id and has_grown(it, names, variety))
  }

  claim identical(among(listed, ids), figures.villages_reporting(listed, reports, names, variety))

  if listed.size > 0 {
    same_villages(listed[..listed.size - 1], ids, reports, names, variety)
  }
}
