// The varieties that are no longer grown, which are in some visit but in nobody's latest.
part proofs/lost

import time
import ../share/naming { key_of }
import ./access { Report, ReportedVisit }
import ./crop_survey { CropSurvey }
import ./crops { Crop }
import ./figures { has_grown, is_no_longer_grown }
import ./grouping { Grouping }
import ./trends { Trend, Trends }
import ./varieties { Variety }
import ./villages { Village }

pub data LostVariety {
  crop: Crop,
  name_key: Text,
  name: Text,
  other_names: List<Text>,
  villages: List<Village>,  // All that reported it, in alphabetical order.
  last_seen: time.Date,
  trend: Trend,
  is_collected: Bool,
}

pub spec fn is_right(variety: LostVariety, survey: CropSurvey, names: Grouping) -> Bool {
  LostVariety { crop, name_key, villages: listed, last_seen, trend, is_collected, .. } = variety
  crop == survey.crop
    and is_no_longer_grown(survey.reports, names, name_key)
    and identical(
      listed[..],
      figures.villages_reporting(survey.villages, survey.reports, names, name_key),
    )
    and figures.is_last_seen(last_seen, survey.reports, names, name_key)
    and figures.is_trend_of(trend, survey.reports, names, name_key)
    and is_collected == figures.is_collected(survey.samples, names, name_key)
}

// Of this crop, it has each variety that's no longer grown exactly once, and no other.
pub spec fn is_list_for(listed: [LostVariety], survey: CropSurvey, names: Grouping) -> Bool {
  has_each_once = every name_key: Text {
    times = listed.count(it => it.crop.id == survey.crop.id and it.name_key == name_key)
    times == if is_no_longer_grown(survey.reports, names, name_key) { 1 } else { 0 }
  }

  has_each_once and every variety in listed {
    if variety.crop.id == survey.crop.id { is_right(variety, survey, names) }
  }
}

pub fn of_crop(survey: CropSurvey, names: Grouping) -> List<LostVariety> {
  claim is_list_for(result, survey, names) and result.all(it => it.crop == survey.crop)

  var gone = earlier_sightings(survey.reports, names)
  if gone.is_empty() { return [] }
  grown = survey.tallies(names)
  gone.retain((name_key, _) => not grown.has(name_key))

  (other_names, collected) = (survey.other_names(names), survey.collected(names))
  changes = Trends(survey.reports, names)
  found = gone.map((name_key, seen) => LostVariety {
    crop: survey.crop,
    name_key,
    name: survey.spelling(name_key),
    other_names: other_names.get(name_key) else [],
    villages: villages_with_ids(survey.villages, seen.village_ids),
    last_seen: seen.last_seen,
    trend: changes.of(name_key),
    is_collected: collected.has(name_key),
  })

  prove every name_key: Text {
    gone.has(name_key) == is_no_longer_grown(survey.reports, names, name_key)
  }

  prove every name_key: Text {
    if gone.has(name_key) {
      every report in survey.reports {
        not figures.grows(figures.plots_now(report), names, name_key)
      }
    }
  }

  prove found.all_distinct(it => it.name_key)
  prove every name_key: Text {
    found.any(it => it.name_key == name_key) == gone.has(name_key)
  }

  prove every name_key: Text { found.count(it => it.name_key == name_key) <= 1 }
  prove every name_key: Text {
    every id: Text {
      if gone.has(name_key) {
        has_village(gone, name_key, id)
          == survey.reports.any(it => it.village_id == id and has_grown(it, names, name_key))
      }
    }
  }

  prove every variety in found {
    identical(
      variety.villages[..],
      figures.villages_reporting(survey.villages, survey.reports, names, variety.name_key),
    )
  } by {
    spec ids = gone.get(variety.name_key)?.village_ids else Set()
    prove identical(variety.villages[..], among(survey.villages, ids))
    same_villages(survey.villages, ids, survey.reports, names, variety.name_key)
  }

  prove every variety in found {
    figures.is_last_seen(variety.last_seen, survey.reports, names, variety.name_key)
  } by {
    earlier_date_is_last(variety.last_seen, survey.reports, names, variety.name_key)
  }

  prove every variety in found { is_right(variety, survey, names) }
  prove every name_key: Text {
    found.count(it => it.crop.id == survey.crop.id and it.name_key == name_key)
      == found.count(it => it.name_key == name_key)
  }

  found
}

fn villages_with_ids(listed: [Village], ids: Set<Text>) -> List<Village> {
  claim identical(result[..], among(listed, ids))

  listed.filter(village => ids.has(village.id))
}

// The villages whose earlier visits have a variety, and the latest of those visits' dates.
data Sightings { village_ids: Set<Text> = Set(), last_seen: time.Date }

// Has each variety that's in an earlier visit.
fn earlier_sightings(reports: [Report], names: Grouping) -> Map<Text, Sightings> {
  claim are_earlier_villages(result, reports, names) and are_earlier_dates(result, reports, names)

  var found = Map<Text, Sightings>()
  for at, report in reports {
    invariant are_earlier_villages(found, reports[..at], names)
    invariant are_earlier_dates(found, reports[..at], names)

    add_household(edit found, report, names)
  }

  found
}

fn add_household(edit found: Map<Text, Sightings>, report: Report, names: Grouping) {
  claim have_villages(old found, found, report.earlier(), report.village_id, names)
  claim have_dates(old found, found, report.earlier(), names)

  for at, visit in report.earlier() {
    invariant have_villages(old found, found, report.earlier()[..at], report.village_id, names)
    invariant have_dates(old found, found, report.earlier()[..at], names)

    add_visit(edit found, varieties_at(visit, names), report.village_id, visit.date)
  }
}

fn varieties_at(visit: ReportedVisit, names: Grouping) -> List<Text> {
  claim every variety: Text {
    result.has(variety) == figures.grows(visit.plots, names, variety)
  }

  visit.plots.map(plot => names.variety_of(key_of(plot.name)))
}

fn add_visit(edit found: Map<Text, Sightings>, grown: [Text], village_id: Str, date: time.Date) {
  claim have_gained(old found, found, grown, village_id)
  claim are_seen_on(old found, found, grown, date)

  for at, variety in grown {
    invariant have_gained(old found, found, grown[..at], village_id)
    invariant are_seen_on(old found, found, grown[..at], date)

    edit seen = found.get_or_insert(variety, Sightings { last_seen: date })
    _ = seen.village_ids.add(village_id)
    seen.last_seen = max(seen.last_seen, date)
  }
}

// No variety can vanish from a curator's screens, or be shown as both grown and gone.
pub proof fn is_in_one_box_or_lost(
  boxed: [Variety],
  gone: [LostVariety],
  survey: CropSurvey,
  name_key: Str,
) {
  require varieties.is_list_for(boxed, survey, survey.names),
    is_list_for(gone, survey, survey.names)
  claim boxed.count(it => it.crop.id == survey.crop.id and it.name_key == name_key)
      + gone.count(it => it.crop.id == survey.crop.id and it.name_key == name_key)
    == if figures.is_in_any_visit(survey.reports, survey.names, name_key) { 1 } else { 0 }
}
