// The varieties that are no longer grown, which are in some visit but in nobody's latest.
import ../share/naming { key_of }
import ./access { Report }
import ./crop_survey { CropSurvey }
import ./crops { Crop }
import ./figures { has_grown, is_no_longer_grown }
import ./grouping { Grouping }
import ./trends { Trend, Trends }
import ./villages { Village }

pub data LostVariety {
  crop: Crop,
  name_key: Text,
  name: Text,
  other_names: List<Text>,
  villages: List<Village>,  // All that reported it, in alphabetical order.
  trend: Trend,
  is_collected: Bool,
}

pub spec fn is_right(variety: LostVariety, survey: CropSurvey, names: Grouping) -> Bool {
  LostVariety { crop, name_key, villages: listed, trend, is_collected, .. } = variety
  reporting = survey.villages.filter(village => {
    survey.reports.any(it => it.village_id == village.id and has_grown(it, names, name_key))
  })

  crop == survey.crop
    and is_no_longer_grown(survey.reports, names, name_key)
    and identical(listed[..], reporting)
    and figures.is_trend_of(trend, survey.reports, names, name_key)
    and is_collected == figures.is_collected(survey.samples, names, name_key)
}

// Of this crop, it has each variety that's no longer grown exactly once, and no other.
pub spec fn is_list_for(listed: [LostVariety], survey: CropSurvey, names: Grouping) -> Bool {
  has_each_once = every name_key: Text {
    times = listed.count(it => it.crop.id == survey.crop.id and it.name_key == name_key)
    times == if is_no_longer_grown(survey.reports, names, name_key) { 1 } else { 0 }
  }

  has_each_once and every variety in listed {
    if variety.crop.id == survey.crop.id { is_right(variety, survey, names) }
  }
}

pub fn of_crop(survey: CropSurvey, names: Grouping) -> List<LostVariety> {
  claim is_list_for(result, survey, names) and result.all(it => it.crop == survey.crop)

  var homes = earlier_villages(survey.reports, names)
  if homes.is_empty() { return [] }
  grown = survey.tallies(names)
  homes.retain((name_key, _) => not grown.has(name_key))

  (other_names, collected) = (survey.other_names(names), survey.collected(names))
  changes = Trends(survey.reports, names)
  homes.map((name_key, village_ids) => LostVariety {
    crop: survey.crop,
    name_key,
    name: survey.spelling(name_key),
    other_names: other_names.get(name_key) else [],
    villages: survey.villages.filter(village => village_ids.has(village.id)),
    trend: changes.of(name_key),
    is_collected: collected.has(name_key),
  })
}

// For each variety that's in an earlier visit, gives the ids of those visits' villages.
fn earlier_villages(reports: [Report], names: Grouping) -> Map<Text, Set<Text>> {
  var found = Map<Text, Set<Text>>()
  for report in reports {
    for plots in report.earlier {
      for plot in plots {
        _ = found.get_or_insert(names.variety_of(key_of(plot.name)), Set()).add(report.village_id)
      }
    }
  }

  found
}
