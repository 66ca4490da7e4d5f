// Where a variety was reported, in any visit. Where to find it, the villages that its seed can be
// from, and the villages and date on Changes all come from here, so that they agree.
part proofs/sightings

import time
import ../share/interview { Plot }
import ../share/naming { key_of }
import ./access { Report, ReportedVisit }
import ./crop_survey { CropSurvey }
import ./figures {
  grew_on, grows, has_grown, in_village, is_in_any_visit, is_last_seen, is_seen_on,
}
import ./grouping { Grouping }

// When one variety was last seen in each village that has reported it, by the village's id.
pub type LastSeen = Map<Text, time.Date>

// `there` has one village's reports. `last` is the date of the latest visit there that has the
// variety, or none if no visit has.
pub spec fn is_right(last: time.Date?, there: [Report], names: Grouping, variety: Str) -> Bool {
  opaque
  date = last else return not is_in_any_visit(there, names, variety)
  is_in_any_visit(there, names, variety) and is_last_seen(date, there, names, variety)
}

pub spec fn are_right(seen: LastSeen, reports: [Report], names: Grouping, variety: Str) -> Bool {
  every id: Text {
    is_right(seen.get(id), in_village(reports, id), names, variety)
  }
}

// Has each wanted variety that's in any visit.
pub fn by_variety(
  reports: [Report],
  names: Grouping,
  is_wanted: pure fn(Str) -> Bool,
) -> Map<Text, LastSeen> {
  claim every variety: Text {
    result.has(variety) == (is_wanted(variety) and is_in_any_visit(reports, names, variety))
      and if result.get(variety) is some(seen) { are_right(seen, reports, names, variety) }
  }

  var found = Map<Text, LastSeen>()
  for at, report in reports {
    invariant are_dates_of(found, reports[..at], names, is_wanted)

    add_household(edit found, report, names, is_wanted)
  }

  proof dates_are_right(found, reports, names, is_wanted)
  found
}

fn add_household(
  edit found: Map<Text, LastSeen>,
  report: Report,
  names: Grouping,
  is_wanted: pure fn(Str) -> Bool,
) {
  claim has_visits(old found, found, report.village_id, report.visits, names, is_wanted)

  for at, visit in report.visits {
    invariant has_visits(old found, found, report.village_id, report.visits[..at], names, is_wanted)

    add_visit(edit found, report.village_id, visit, names, is_wanted)
  }
}

fn add_visit(
  edit found: Map<Text, LastSeen>,
  village_id: Str,
  visit: ReportedVisit,
  names: Grouping,
  is_wanted: pure fn(Str) -> Bool,
) {
  claim has_plots(old found, found, village_id, visit.date, visit.plots, names, is_wanted)

  for at, plot in visit.plots {
    invariant has_plots(
      old found,
      found,
      village_id,
      visit.date,
      visit.plots[..at],
      names,
      is_wanted,
    )

    variety = names.variety_of(key_of(plot.name))
    if not is_wanted(variety) { continue }
    edit last = found.get_or_insert(variety, Map()).get_or_insert(village_id, visit.date)
    last = max(last, visit.date)
  }
}

pub fn last_seen_anywhere(seen: LastSeen) -> time.Date {
  claim seen.any((_, date) => date == result) and seen.all((_, date) => date <= result)

  seen.values().max() else panic("some village reported it")
}

// What the visits in one village say of one variety.
pub data Sighting {
  last_seen: time.Date,
  name_keys: Set<Text> = Set(),    // What it was called there.
  officer_ids: Set<Text> = Set(),  // Who recorded it there.
}

// By village id. It adds the names and officers to what `by_variety` finds, since those would take
// too much memory for every variety at once.
pub fn of_variety(survey: CropSurvey, variety: Str) -> Map<Text, Sighting> {
  claim every id: Text {
    is_right(result.get(id)?.last_seen, in_village(survey.reports, id), survey.names, variety)
  }

  seen = by_variety(survey.reports, survey.names, it => it == variety).get(variety) else Map()
  var found = Map.of(seen.keys(), id => (id, Sighting { last_seen: seen[id] }))
  for report in survey.reports {
    invariant every id: Text { found.get(id)?.last_seen == seen.get(id) }

    edit sighting = found.get(report.village_id) else continue
    for name_key in report.name_keys() {
      if survey.names.variety_of(name_key) != variety { continue }
      _ = sighting.name_keys.add(name_key)
      _ = sighting.officer_ids.add(report.officer_id)
    }
  }

  found
}
