// Where to find one variety, even in the villages that have given it up, and whom to ask there.
import time
import ../share/boxes { Tally }
import ../share/interview { Plot }
import ../share/naming { key_of }
import ./access { Report }
import ./account
import ./crop_survey { CropSurvey, VillageShare }
import ./grouping { Grouping }
import ./state { State }

// A village where some visit has the variety.
pub data Location {
  key id: Text,
  village: Text,
  grown: Tally,
  last_seen: time.Date,
  seed_donors: List<Text>,
  officers: List<Text>,
}

// `shares` are those of the villages that still grow it.
pub fn of_variety(
  db: State,
  survey: CropSurvey,
  variety: Str,
  shares: [VillageShare],
) -> List<Location> {
  leads = leads_by_village(survey.reports, survey.names, variety)
  tallies = Map.of(shares, share => (share.id, share.grown))
  found = survey.villages.filter_map(village => {
    there = try leads.get(village.id)
    Location {
      id: village.id,
      village: village.name,
      grown: tallies.get(village.id) else Tally {},
      last_seen: there.last_seen,
      seed_donors: there.seed_donors,
      officers: there.officer_ids.keys().map(id => account.name_of(db, id)),
    }
  })

  likeliest_first(found)
}

// Those that tie keep their order, which is alphabetical.
fn likeliest_first(found: [Location]) -> List<Location> {
  found.sorted_by(it => {
    if it.grown.households > 0 {
      (-it.grown.households, 0)
    } else {
      (0, -it.last_seen.day_number())
    }
  })
}

// What one village's last reports say.
data Leads { last_seen: time.Date, seed_donors: List<Text> = [], officer_ids: Set<Text> = Set() }

fn leads_by_village(reports: [Report], names: Grouping, variety: Str) -> Map<Text, Leads> {
  var found = Map<Text, Leads>()
  for report in reports {
    date = last_reported(report, names, variety) else continue
    edit leads = found.get_or_insert(report.village_id, Leads { last_seen: date })
    leads.last_seen = max(leads.last_seen, date)
    _ = leads.officer_ids.add(report.officer_id)

    // A household is only named for what it grows now, whatever it offered before (NOTES.md, rule
    // 4).
    if report.seed_donor is some(donor) and has_variety(report.plots, names, variety) {
      leads.seed_donors.push(donor)
    }
  }

  found
}

fn last_reported(report: Report, names: Grouping, variety: Str) -> time.Date? {
  var dates = report.earlier.filter(it => has_variety(it.plots, names, variety)).map(it => it.date)
  if has_variety(report.plots, names, variety) { dates.push(report.date) }
  dates.max()
}

fn has_variety(plots: [Plot], names: Grouping, variety: Str) -> Bool {
  plots.any(plot => names.variety_of(key_of(plot.name)) == variety)
}
