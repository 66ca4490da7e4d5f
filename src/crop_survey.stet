// All that a curator may know about one crop. Every result is worked out afresh from this, so no
// count is ever saved.
part proofs/crop_survey

import server/backend { Staff }
import ../share/boxes { Tally }
import ../share/interview { Plot }
import ../share/naming { key_of, tidy }
import ./access { Report }
import ./counting { Farm, Planting, tally }
import ./crops { Crop }
import ./figures { are_tallies_of, growers, land }
import ./grouping { Grouping }
import ./state { State }
import ./villages { Village }

pub data CropSurvey {
  crop: Crop,
  villages: List<Village>,
  reports: List<Report>,
  names: Grouping,
  spellings: Map<Text, Text>,  // How to show each local name, by its key.
  sampled_names: List<Text>,
}

pub fn CropSurvey.new(db: State, curator: Staff, crop_id: Str) -> CropSurvey {
  reports = access.reports(db, curator, crop_id)
  var names = Grouping(), spellings = usual_spellings(reports)
  for link in db.links.all().under(crop_id).values() {
    names.join(key_of(link.name), key_of(link.same_as))

    // A link outlasts the households that reported its names.
    for name in [link.name, link.same_as] { _ = spellings.get_or_insert(key_of(name), tidy(name)) }
  }

  CropSurvey {
    crop: crops.find(db, crop_id),
    villages: villages.all(db),
    reports,
    names,
    spellings,
    sampled_names: db.samples.all().under(crop_id).map(row => row.value().name),
  }
}

// Finds the commonest spelling of each name. A tie goes to the one that sorts first.
fn usual_spellings(reports: [Report]) -> Map<Text, Text> {
  var uses = Map<Text, Int>()
  for report in reports {
    for plot in report.plots { uses.get_or_insert(tidy(plot.name), 0) += 1 }
  }

  var spellings = Map<Text, Text>()
  for (_, spelling) in uses.map((spelling, count) => (-count, spelling)).sorted() {
    _ = spellings.get_or_insert(key_of(spelling), spelling)
  }

  spellings
}

pub fn CropSurvey.spelling(self, name_key: Str) -> Text { @spellings.get(name_key) else name_key }

// Returns the key of the variety that a name is counted as, however it's written.
pub fn CropSurvey.variety_called(self, name: Str) -> Text { @names.variety_of(key_of(name)) }

pub fn CropSurvey.tallies(self, names: Grouping) -> Map<Text, Tally> {
  claim are_tallies_of(result, @reports, names)

  farms = @reports.map(farm_of)
  proof tally_counts_reports(farms, @reports, names)
  tally(farms, names)
}

pub data VillageShare { key id: Text, name: Text, grown: Tally }

// Gives each variety's villages, beginning with the one where the most households grow it.
pub fn CropSurvey.village_shares(self, names: Grouping) -> Map<Text, List<VillageShare>> {
  var farms = Map<Text, List<Farm>>()
  for report in @reports {
    farms.get_or_insert(report.village_id, []).push(farm_of(report))
  }

  var shares = Map<Text, List<VillageShare>>()
  for Village { id, name } in @villages {
    for variety, grown in tally(farms.get(id) else continue, names) {
      shares.get_or_insert(variety, []).push(VillageShare { id, name, grown })
    }
  }

  for _, edit listed in shares { listed.sort_by(share => -share.grown.households) }
  shares
}

fn farm_of(report: Report) -> Farm {
  claim is_farm_of(result.plantings, report.plots)

  Farm { plantings: report.plots.map(planting_of) }
}

fn planting_of(plot: Plot) -> Planting {
  Planting { name: key_of(plot.name), square_meters: plot.area.square_meters() }
}
