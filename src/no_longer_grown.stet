// The varieties that are no longer grown, which are in some visit but in nobody's latest.
part proofs/no_longer_grown

import time
import ./access { Report }
import ./crop_survey { CropSurvey }
import ./crops { Crop }
import ./figures { has_grown, in_village, is_last_seen, is_no_longer_grown, is_seen_on }
import ./grouping { Grouping }
import ./sightings { LastSeen }
import ./trends { Trend, Trends }
import ./varieties { Variety }
import ./villages { Village }

pub data NoLongerGrown {
  crop: Crop,
  name_key: Text,
  name: Text,
  other_names: List<Text>,
  villages: List<Village>,  // All that reported it, in alphabetical order.
  last_seen: time.Date,
  trend: Trend,
  is_collected: Bool,
}

pub spec fn is_right(variety: NoLongerGrown, survey: CropSurvey, names: Grouping) -> Bool {
  NoLongerGrown { crop, name_key, villages: listed, last_seen, trend, is_collected, .. } = variety
  crop == survey.crop
    and is_no_longer_grown(survey.reports, names, name_key)
    and identical(
      listed[..],
      figures.villages_reporting(survey.villages, survey.reports, names, name_key),
    )
    and figures.is_last_seen(last_seen, survey.reports, names, name_key)
    and figures.is_trend_of(trend, survey.reports, names, name_key)
    and is_collected == figures.is_collected(survey.samples, names, name_key)
}

// Of this crop, it has each variety that's no longer grown exactly once, and no other.
pub spec fn is_list_for(listed: [NoLongerGrown], survey: CropSurvey, names: Grouping) -> Bool {
  has_each_once = every name_key: Text {
    times = listed.count(it => it.crop.id == survey.crop.id and it.name_key == name_key)
    times == if is_no_longer_grown(survey.reports, names, name_key) { 1 } else { 0 }
  }

  has_each_once and every variety in listed {
    if variety.crop.id == survey.crop.id { is_right(variety, survey, names) }
  }
}

// It's the list of this crop's varieties that are still grown.
pub spec fn are_all_grown(grown: [Variety], survey: CropSurvey, names: Grouping) -> Bool {
  varieties.is_list_for(grown, survey, names) and grown.all(it => it.crop == survey.crop)
}

pub fn of_crop(survey: CropSurvey, names: Grouping, grown: [Variety]) -> List<NoLongerGrown> {
  proved require are_all_grown(grown, survey, names)
  claim is_list_for(result, survey, names) and result.all(it => it.crop == survey.crop)

  found = among(survey, names, grown, _ => true)
  proof right_and_distinct_is_list(found, survey, names)
  found
}

// The same, for just the varieties whose keys are wanted.
pub fn among(
  survey: CropSurvey,
  names: Grouping,
  grown: [Variety],
  is_wanted: pure fn(Str) -> Bool,
) -> List<NoLongerGrown> {
  proved require are_all_grown(grown, survey, names)
  claim result.all(it => is_right(it, survey, names)) and result.all_distinct(it => it.name_key)
  claim every name_key: Text {
    result.any(it => it.name_key == name_key)
      == (is_wanted(name_key) and is_no_longer_grown(survey.reports, names, name_key))
  }

  // With no return visits, every variety is still grown.
  if not survey.reports.any(report => report.is_revisited()) {
    proof first_visits_are_all_grown(survey.reports, names)
    return []
  }

  grown_keys = Set.of(grown.map(it => it.name_key))
  proof listed_just_if_grown(grown, survey, names)
  reported =
    sightings.by_variety(survey.reports, names, it => is_wanted(it) and not grown_keys.has(it))
  (other_names, collected) = (survey.other_names(names), survey.collected(names))
  changes = Trends(survey.reports, names)
  found = reported.map((name_key, seen) => NoLongerGrown {
    crop: survey.crop,
    name_key,
    name: survey.spelling(name_key),
    other_names: other_names.get(name_key) else [],
    villages: villages_in(seen, survey.villages),
    last_seen: sightings.last_seen_anywhere(seen),
    trend: changes.of(name_key),
    is_collected: collected.has(name_key),
  })

  proof sightings_give_villages_and_dates(found, reported, survey, names)
  found
}

fn villages_in(seen: LastSeen, listed: [Village]) -> List<Village> {
  claim identical(result[..], seen_villages(seen, listed))

  listed.filter(village => seen.has(village.id))
}
