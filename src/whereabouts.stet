// Where to find one variety, even in the villages that have given it up, and whom to ask there.
part proofs/whereabouts

import time
import ../share/boxes { Tally }
import ../share/interview { Plot }
import ../share/naming { key_of }
import ./access { Report }
import ./account
import ./crop_survey { CropSurvey, VillageShare }
import ./figures {
  are_locations_of, growers, grows, has_likeliest_first, in_village, is_in_any_visit, is_tally_of,
}
import ./grouping { Grouping }
import ./sightings { Sighting }
import ./state { State }

// A village where some visit has the variety.
pub data Location {
  key id: Text,
  village: Text,
  grown: Tally,
  last_seen: time.Date,
  seed_donors: List<Text>,
  officers: List<Text>,
}

// `shares` are those of the villages that still grow it.
pub fn of_variety(
  db: State,
  survey: CropSurvey,
  variety: Str,
  seen: Map<Text, Sighting>,
  shares: [VillageShare],
) -> List<Location> {
  proved require every id: Text {
    sightings.is_right(
      seen.get(id)?.last_seen,
      in_village(survey.reports, id),
      survey.names,
      variety,
    )
  }

  proved require are_growing_villages(shares, survey, variety)
  claim are_locations_of(result, survey.villages, survey.reports, survey.names, variety)
  claim has_likeliest_first(result)

  donors = donors_by_village(survey.reports, survey.names, variety)
  tallies = Map.of(shares, share => (share.id, share.grown))
  var found = List<Location>()
  for at, village in survey.villages {
    invariant are_locations_of(found, survey.villages[..at], survey.reports, survey.names, variety)

    spec reported = in_village(survey.reports, village.id)
    prove seen.has(village.id) == is_in_any_visit(reported, survey.names, variety)
    there = seen.get(village.id) else continue
    location = Location {
      id: village.id,
      village: village.name,
      grown: tallies.get(village.id) else Tally {},
      last_seen: there.last_seen,
      seed_donors: donors.get(village.id) else [],
      officers: there.officer_ids.keys().map(id => account.name_of(db, id)),
    }

    prove is_tally_of(location.grown, reported, survey.names, variety) by {
      if not tallies.has(village.id) { no_growers_tally(reported, survey.names, variety) }
    }

    prove figures.is_location_of(location, reported, survey.names, variety)
    found.push(location)
  }

  likeliest_first(found)
}

// Those that tie keep their order, which is alphabetical.
fn likeliest_first(found: [Location]) -> List<Location> {
  proved require every location in found { location.grown.households >= 0 }
  claim is_permutation(result, found) and has_likeliest_first(result)

  found.sorted_by(it => {
    if it.grown.households > 0 {
      (-it.grown.households, 0)
    } else {
      (0, -it.last_seen.day_number())
    }
  })
}

// By rule 4 in NOTES.md, a household is only named for what it grows now, whatever it offered
// before.
fn donors_by_village(reports: [Report], names: Grouping, variety: Str) -> Map<Text, List<Text>> {
  claim every id: Text {
    are_donors_of(result.get(id) else [], in_village(reports, id), names, variety)
  }

  var found = Map<Text, List<Text>>()
  for at, report in reports {
    invariant every id: Text {
      are_donors_of(found.get(id) else [], in_village(reports[..at], id), names, variety)
    }

    if report.seed_donor is some(donor) and has_variety(report.latest().plots, names, variety) {
      found.get_or_insert(report.village_id, []).push(donor)
    }
  }

  found
}

fn has_variety(plots: [Plot], names: Grouping, variety: Str) -> Bool {
  plots.any(plot => names.variety_of(key_of(plot.name)) == variety)
}
