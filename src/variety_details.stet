// All that a curator needs to go and collect one variety.
import calls
import json { Json }
import server/backend { Staff }
import ../share/naming { alphabetical, key_of }
import ./crop_survey { CropSurvey, VillageShare }
import ./figures
import ./local_names { LocalName, ShownLink }
import ./no_longer_grown { NoLongerGrown }
import ./samples { ShownSample }
import ./sightings { Sighting }
import ./state { State }
import ./varieties { Variety }
import ./whereabouts { Location }

// A village that a sample can come from, with the names that any visit there has for the variety.
pub data SeedSource { key id: Text, village: Text, names: List<Text> }

pub type Standing = grown(Variety) | no_longer_grown(NoLongerGrown)

// Callers already know the case by this name.
pub Standing is Json { no_longer_grown as "lost" }

pub data VarietyDetails {
  name: Text,
  standing: Standing,
  crop_households: Int,
  locations: List<Location>,
  names: List<LocalName>,
  links: List<ShownLink>,
  samples: List<ShownSample>,
  sources: List<SeedSource>,
}

// Any of a variety's names finds it, so its address still works after a link or a separation.
export query by_name(curator: Staff, db: State, crop_id: Text, name: Text) -> VarietyDetails {
  claim if succeeds {
    any saved: CropSurvey {
      saved.is_read_from(db, crop_id)
        and is_standing_of(result.standing, saved, saved.names.variety_of(key_of(name)))
        and figures.are_locations_of(
          result.locations,
          saved.villages,
          saved.reports,
          saved.names,
          saved.names.variety_of(key_of(name)),
        )
    }
  }

  claim if succeeds { figures.has_likeliest_first(result.locations) }

  claim if succeeds {
    every shown in result.samples { samples.is_shown_rightly(db, shown) }
  }

  // It's only refused if no visit has the variety.
  claim if fails and db.is_valid() and db.crops.row(crop_id) is not none {
    any saved: CropSurvey {
      saved.is_read_from(db, crop_id)
        and not figures.is_in_any_visit(
          saved.reports,
          saved.names,
          saved.names.variety_of(key_of(name)),
        )
    }
  }

  survey = CropSurvey(db, curator, crop_id)
  name_key = survey.variety_called(name)
  standing =
    standing_of(survey, name_key) else fail calls.not_found("No household reports that variety.")

  shares = if standing is :grown(variety) { variety.villages } else { [] }
  proof whereabouts.shares_are_growing_villages(shares, survey, name_key)
  seen = sightings.of_variety(survey, name_key)
  main_name = survey.spelling(name_key)
  VarietyDetails {
    name: main_name,
    standing,
    crop_households: survey.households(),
    locations: whereabouts.of_variety(db, survey, name_key, seen, shares),
    names: local_names.names_in(survey).filter(it => it.counted_as == main_name),
    links: local_names.links_in(db, survey)
      .filter(it => survey.variety_called(it.name) == name_key),
    samples: samples.of_variety(db, survey, name_key),
    sources: sources_of(survey, seen, shares),
  }
}

spec fn is_standing_of(standing: Standing, survey: CropSurvey, name_key: Str) -> Bool {
  match standing {
    :grown(variety) => variety.name_key == name_key
      and variety.grown.households > 0
      and varieties.is_right(variety, survey, survey.names)
    :no_longer_grown(variety) =>
      variety.name_key == name_key and no_longer_grown.is_right(variety, survey, survey.names)
  }
}

fn standing_of(survey: CropSurvey, name_key: Str) -> Standing? {
  claim match result {
    some(standing) => is_standing_of(standing, survey, name_key)
    none => not figures.is_in_any_visit(survey.reports, survey.names, name_key)
  }

  grown = varieties.of_crop(survey, survey.names)
  if grown.first_where(it => it.name_key == name_key) is some(found) { return :grown(found) }
  :no_longer_grown(
    try no_longer_grown.among(survey, survey.names, grown, it => it == name_key).first()
  )
}

// Begins with the village where the most households still grow it. Those that tie go by name, even
// the ones that have given it up, so this isn't the order of Where to find it.
fn sources_of(
  survey: CropSurvey,
  seen: Map<Text, Sighting>,
  shares: [VillageShare],
) -> List<SeedSource> {
  growers = Map.of(shares, share => (share.id, share.grown.households))
  survey.villages.sorted_by(village => -(growers.get(village.id) else 0)).filter_map(village => {
    names = alphabetical((try seen.get(village.id)).name_keys.keys()).map(it => survey.spelling(it))
    SeedSource { id: village.id, village: village.name, names }
  })
}
