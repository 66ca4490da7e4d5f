// The lemmas that sightings.stet's claims need.
part of sightings

spec fn date_of(found: Map<Text, LastSeen>, variety: Str, id: Str) -> time.Date? {
  (try found.get(variety)).get(id)
}

// Each wanted variety in these plots was now last seen in that village on that date, unless it had
// a later one.
spec fn has_plots(
  before: Map<Text, LastSeen>,
  after: Map<Text, LastSeen>,
  village_id: Str,
  date: time.Date,
  plots: [Plot],
  names: Grouping,
  is_wanted: pure fn(Str) -> Bool,
) -> Bool {
  every variety: Text {
    is_there = is_wanted(variety) and grows(plots, names, variety)
    after.has(variety) == (before.has(variety) or is_there) and every id: Text {
      was = date_of(before, variety, id)
      date_of(after, variety, id)
        == if is_there and id == village_id { some(max(was else date, date)) } else { was }
    }
  }
}

spec fn is_on(visits: [ReportedVisit], names: Grouping, variety: Str, day: time.Date) -> Bool {
  visits.any(it => it.date == day and grows(it.plots, names, variety))
}

// The same, for several visits.
spec fn has_visits(
  before: Map<Text, LastSeen>,
  after: Map<Text, LastSeen>,
  village_id: Str,
  visits: [ReportedVisit],
  names: Grouping,
  is_wanted: pure fn(Str) -> Bool,
) -> Bool {
  every variety: Text {
    is_there = is_wanted(variety) and visits.any(it => grows(it.plots, names, variety))
    after.has(variety) == (before.has(variety) or is_there) and every id: Text {
      (was, now) = (date_of(before, variety, id), date_of(after, variety, id))
      if is_wanted(variety) and id == village_id {
        (now == was or (now is some(date) and is_on(visits, names, variety, date)))
          and every day: time.Date {
            if was == day or is_on(visits, names, variety, day) {
              now is some(date) and day <= date
            }
          }
      } else {
        now == was
      }
    }
  }
}

spec fn is_last_in(
  last: time.Date?,
  reports: [Report],
  id: Str,
  names: Grouping,
  variety: Str,
) -> Bool {
  (if last is some(date) {
    reports.any(it => it.village_id == id and is_on(it.visits, names, variety, date))
  })
    and every day: time.Date {
      if reports.any(it => it.village_id == id and is_on(it.visits, names, variety, day)) {
        last is some(date) and day <= date
      }
    }
}

spec fn are_dates_of(
  found: Map<Text, LastSeen>,
  reports: [Report],
  names: Grouping,
  is_wanted: pure fn(Str) -> Bool,
) -> Bool {
  every variety: Text {
    found.has(variety) == (is_wanted(variety) and is_in_any_visit(reports, names, variety))
      and every id: Text {
        if is_wanted(variety) {
          is_last_in(date_of(found, variety, id), reports, id, names, variety)
        }
      }
  }
}

proof fn some_visit_has_a_day(reports: [Report], names: Grouping, variety: Str) {
  claim is_in_any_visit(reports, names, variety)
    == any day: time.Date { is_seen_on(reports, names, variety, day) }

  if reports.first_where(it => has_grown(it, names, variety)) is some(report)
      and report.visits.first_where(it => grows(it.plots, names, variety)) is some(visit) {
    prove grew_on(report, names, variety, visit.date)
    prove is_seen_on(reports, names, variety, visit.date)
  }
}

proof fn date_is_right(
  last: time.Date?,
  reports: [Report],
  id: Str,
  names: Grouping,
  variety: Str,
) {
  require is_last_in(last, reports, id, names, variety)
  claim is_right(last, in_village(reports, id), names, variety)

  some_visit_has_a_day(in_village(reports, id), names, variety)
  prove every day: time.Date {
    is_seen_on(in_village(reports, id), names, variety, day)
      == reports.any(it => it.village_id == id and is_on(it.visits, names, variety, day))
  }
}

proof fn dates_are_right(
  found: Map<Text, LastSeen>,
  reports: [Report],
  names: Grouping,
  is_wanted: pure fn(Str) -> Bool,
) {
  require are_dates_of(found, reports, names, is_wanted)
  claim every variety: Text {
    every id: Text {
      if is_wanted(variety) {
        is_right(date_of(found, variety, id), in_village(reports, id), names, variety)
      }
    }
  } by {
    if is_wanted(variety) {
      date_is_right(date_of(found, variety, id), reports, id, names, variety)
    }
  }
}
