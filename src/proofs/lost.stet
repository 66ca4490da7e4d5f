// The lemmas that lost.stet's claims need.
part of lost

spec fn grew_earlier(report: Report, names: Grouping, variety: Str) -> Bool {
  report.earlier().any(it => figures.grows(it.plots, names, variety))
}

spec fn are_earlier_villages(
  found: Map<Text, Sightings>,
  reports: [Report],
  names: Grouping,
) -> Bool {
  every variety: Text {
    found.has(variety) == reports.any(it => grew_earlier(it, names, variety)) and every id: Text {
      has_village(found, variety, id)
        == reports.any(it => it.village_id == id and grew_earlier(it, names, variety))
    }
  }
}

spec fn has_village(found: Map<Text, Sightings>, variety: Str, id: Str) -> Bool {
  found.get(variety) is some(seen) and seen.village_ids.has(id)
}

spec fn have_gained(
  before: Map<Text, Sightings>,
  after: Map<Text, Sightings>,
  grown: [Text],
  village_id: Str,
) -> Bool {
  every variety: Text {
    after.has(variety) == (before.has(variety) or grown.has(variety)) and every id: Text {
      has_village(after, variety, id)
        == (has_village(before, variety, id) or (id == village_id and grown.has(variety)))
    }
  }
}

// Each of `grown` was now last seen on this date, unless it had a later one.
spec fn are_seen_on(
  before: Map<Text, Sightings>,
  after: Map<Text, Sightings>,
  grown: [Text],
  date: time.Date,
) -> Bool {
  every variety: Text {
    was = before.get(variety)?.last_seen
    after.get(variety)?.last_seen
      == if grown.has(variety) { some(max(was else date, date)) } else { was }
  }
}

spec fn have_villages(
  before: Map<Text, Sightings>,
  after: Map<Text, Sightings>,
  visits: [ReportedVisit],
  village_id: Str,
  names: Grouping,
) -> Bool {
  every variety: Text {
    is_there = visits.any(it => figures.grows(it.plots, names, variety))
    after.has(variety) == (before.has(variety) or is_there) and every id: Text {
      has_village(after, variety, id)
        == (has_village(before, variety, id) or (id == village_id and is_there))
    }
  }
}

spec fn is_on(visits: [ReportedVisit], names: Grouping, variety: Str, day: time.Date) -> Bool {
  visits.any(it => it.date == day and figures.grows(it.plots, names, variety))
}

spec fn have_dates(
  before: Map<Text, Sightings>,
  after: Map<Text, Sightings>,
  visits: [ReportedVisit],
  names: Grouping,
) -> Bool {
  every variety: Text {
    (was, now) = (before.get(variety)?.last_seen, after.get(variety)?.last_seen)
    (now == was or (now is some(date) and is_on(visits, names, variety, date)))
      and every day: time.Date {
        if was == day or is_on(visits, names, variety, day) { now is some(date) and day <= date }
      }
  }
}

spec fn is_last_earlier(
  last: time.Date?,
  reports: [Report],
  names: Grouping,
  variety: Str,
) -> Bool {
  (if last is some(date) { reports.any(it => is_on(it.earlier(), names, variety, date)) })
    and every day: time.Date {
      if reports.any(it => is_on(it.earlier(), names, variety, day)) {
        last is some(date) and day <= date
      }
    }
}

spec fn are_earlier_dates(found: Map<Text, Sightings>, reports: [Report], names: Grouping) -> Bool {
  every variety: Text {
    is_last_earlier(found.get(variety)?.last_seen, reports, names, variety)
  }
}

// Once nobody grows a variety, only earlier visits have it.
proof fn earlier_date_is_last(date: time.Date, reports: [Report], names: Grouping, variety: Str) {
  require is_last_earlier(date, reports, names, variety)
  require every report in reports { not figures.grows(figures.plots_now(report), names, variety) }
  claim figures.is_last_seen(date, reports, names, variety)
}

spec fn among(listed: [Village], ids: Set<Text>) -> [Village] {
  opaque
  listed.filter(village => ids.has(village.id))
}

proof fn same_villages(
  listed: [Village],
  ids: Set<Text>,
  reports: [Report],
  names: Grouping,
  variety: Str,
) {
  require every id: Text {
    ids.has(id) == reports.any(it => it.village_id == id and has_grown(it, names, variety))
  }

  claim identical(among(listed, ids), figures.villages_reporting(listed, reports, names, variety))

  if listed.size > 0 {
    same_villages(listed[..listed.size - 1], ids, reports, names, variety)
  }
}
