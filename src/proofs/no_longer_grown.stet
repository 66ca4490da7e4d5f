// The lemmas that no_longer_grown.stet's claims need, and what follows from them.
part of no_longer_grown

proof fn first_visits_are_all_grown(reports: [Report], names: Grouping) {
  require every report in reports { report.visits.size == 1 }
  claim every name_key: Text { not is_no_longer_grown(reports, names, name_key) }
}

spec fn seen_villages(seen: LastSeen, listed: [Village]) -> [Village] {
  opaque
  listed.filter(village => seen.has(village.id))
}

spec fn is_latest(last: time.Date, seen: LastSeen) -> Bool {
  seen.any((_, date) => date == last) and seen.all((_, date) => date <= last)
}

proof fn sightings_give_villages_and_dates(
  found: [NoLongerGrown],
  reported: Map<Text, LastSeen>,
  survey: CropSurvey,
  names: Grouping,
) {
  require every variety in found {
    reported.get(variety.name_key) is some(seen)
      and sightings.are_right(seen, survey.reports, names, variety.name_key)
      and identical(variety.villages[..], seen_villages(seen, survey.villages))
      and is_latest(variety.last_seen, seen)
  }

  claim every variety in found {
    identical(
      variety.villages[..],
      figures.villages_reporting(survey.villages, survey.reports, names, variety.name_key),
    ) and is_last_seen(variety.last_seen, survey.reports, names, variety.name_key)
  } by {
    spec seen = reported.get(variety.name_key) else Map()
    same_villages(survey.villages, seen, survey.reports, names, variety.name_key)
    latest_is_last_seen(variety.last_seen, seen, survey.reports, names, variety.name_key)
  }
}

proof fn same_villages(
  listed: [Village],
  seen: LastSeen,
  reports: [Report],
  names: Grouping,
  variety: Str,
) {
  require sightings.are_right(seen, reports, names, variety)
  claim identical(
    seen_villages(seen, listed),
    figures.villages_reporting(listed, reports, names, variety),
  )

  if listed.last() is some(village) {
    prove seen.has(village.id)
      == figures.is_in_any_visit(in_village(reports, village.id), names, variety)
    prove seen.has(village.id)
      == reports.any(it => it.village_id == village.id and has_grown(it, names, variety))
    same_villages(listed[..listed.size - 1], seen, reports, names, variety)
  }
}

// The latest of the villages' dates is the latest of any visit.
proof fn latest_is_last_seen(
  last: time.Date,
  seen: LastSeen,
  reports: [Report],
  names: Grouping,
  variety: Str,
) {
  require sightings.are_right(seen, reports, names, variety), is_latest(last, seen)
  claim is_last_seen(last, reports, names, variety)

  prove every id, date in seen { is_seen_on(reports, names, variety, date) } by {
    prove is_last_seen(date, in_village(reports, id), names, variety)
  }

  prove every report in reports {
    every day: time.Date {
      if figures.grew_on(report, names, variety, day) { day <= last }
    }
  } by {
    spec there = in_village(reports, report.village_id)
    prove has_grown(report, names, variety)
    prove is_seen_on(there, names, variety, day)
    prove figures.is_in_any_visit(there, names, variety)
    prove seen.get(report.village_id) is some(date) and is_last_seen(date, there, names, variety)
  }
}

proof fn right_and_distinct_is_list(found: [NoLongerGrown], survey: CropSurvey, names: Grouping) {
  require found.all(it => is_right(it, survey, names)), found.all_distinct(it => it.name_key)
  require every name_key: Text {
    found.any(it => it.name_key == name_key) == is_no_longer_grown(survey.reports, names, name_key)
  }

  claim is_list_for(found, survey, names)

  prove every name_key: Text { found.count(it => it.name_key == name_key) <= 1 }
  prove every name_key: Text {
    found.count(it => it.crop.id == survey.crop.id and it.name_key == name_key)
      == found.count(it => it.name_key == name_key)
  }
}

proof fn listed_just_if_grown(grown: [Variety], survey: CropSurvey, names: Grouping) {
  require are_all_grown(grown, survey, names)
  claim every name_key: Text {
    grown.any(it => it.name_key == name_key)
      == (figures.growers(survey.reports, names, name_key) > 0)
  }
}

// No variety can vanish from a curator's screens, or be shown as both grown and no longer grown.
pub proof fn is_in_one_box_or_no_longer_grown(
  boxed: [Variety],
  unboxed: [NoLongerGrown],
  survey: CropSurvey,
  name_key: Str,
) {
  require varieties.is_list_for(boxed, survey, survey.names),
    is_list_for(unboxed, survey, survey.names)
  claim boxed.count(it => it.crop.id == survey.crop.id and it.name_key == name_key)
      + unboxed.count(it => it.crop.id == survey.crop.id and it.name_key == name_key)
    == if figures.is_in_any_visit(survey.reports, survey.names, name_key) { 1 } else { 0 }
}
