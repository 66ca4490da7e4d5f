// All that a curator may know about one crop. Every result is worked out afresh from this, so no
// count is ever saved.
part proofs/crop_survey

import server/backend { Staff }
import ../share/boxes { Tally }
import ../share/interview { Plot }
import ../share/naming { alphabetical, key_of, tidy }
import ./access { Report }
import ./counting { Farm, Planting, tally }
import ./crops { Crop }
import ./doubt { CheckedSample }
import ./figures { are_shares_of, are_tallies_of, growers, has_commonest_first, in_village, land }
import ./grouping { Grouping }
import ./state { Link, State }
import ./villages { Village }

pub data CropSurvey {
  crop: Crop,
  villages: List<Village>,
  reports: List<Report>,
  names: Grouping,
  spellings: Map<Text, Text>,  // How to show each local name, by its key.
  samples: List<CheckedSample>,
}

// Whether this is what's saved about the crop. It says nothing of the spellings.
pub spec fn CropSurvey.is_read_from(self, db: State, crop_id: Str) -> Bool {
  crops.is_saved(db, @crop)
    and @crop.id == crop_id
    and villages.are_all_saved(db, @villages)
    and identical(@reports, access.saved_reports(db, crop_id))
    and follows_saved_links(@names, db, crop_id)
    and doubt.are_samples_of(@samples, db, crop_id, @reports)
}

// The two names of each link are one variety, and only a chain of links makes two names one.
spec fn follows_saved_links(names: Grouping, db: State, crop_id: Str) -> Bool {
  are_joined = every key: (Text, Text) {
    if key.0 == crop_id and db.links.row(key) is some(link) {
      names.variety_of(key_of(link.name)) == names.variety_of(key_of(link.same_as))
    }
  }

  // If no link leads out of some group of names, no variety does either.
  are_kept_apart = every group: Set<Text> {
    if every key: (Text, Text) {
      if key.0 == crop_id and db.links.row(key) is some(link) {
        group.has(key_of(link.name)) == group.has(key_of(link.same_as))
      }
    } {
      every name: Text { group.has(name) == group.has(names.variety_of(name)) }
    }
  }

  are_joined and are_kept_apart
}

pub fn CropSurvey.new(db: State, curator: Staff, crop_id: Str) -> CropSurvey {
  claim succeeds == (db.crops.row(crop_id) is not none)
  claim if succeeds { result.is_read_from(db, crop_id) }
  claim if succeeds and db.is_valid() {
    figures.has_each_village_once(result.villages, result.reports)
  }

  reports = access.reports(db, curator, crop_id)
  links = links_of(db, crop_id)
  samples = doubt.samples_of(db, crop_id, reports)
  CropSurvey {
    crop: crops.find(db, crop_id),
    villages: villages.all(db),
    reports,
    names: grouped_by(links),
    spellings: spellings_in(reports, links),
    samples,
  }
}

fn links_of(db: State, crop_id: Str) -> List<Link> {
  claim every link in result { is_saved_link(db, crop_id, link) }
  claim every key: (Text, Text) {
    if key.0 == crop_id and db.links.row(key) is some(link) {
      any found in result { identical(found, link) }
    }
  }

  rows = db.links.all().under(crop_id).to_list()
  prove every row in rows {
    row.0.0 == crop_id and identical(db.links.row(row.0), some(row.1))
  }

  rows.map(row => row.1)
}

spec fn is_saved_link(db: State, crop_id: Str, link: Link) -> Bool {
  any key: (Text, Text) {
    key.0 == crop_id and identical(db.links.row(key), some(link))
  }
}

fn grouped_by(links: [Link]) -> Grouping {
  claim every link in links {
    result.variety_of(key_of(link.name)) == result.variety_of(key_of(link.same_as))
  }

  claim every group: Set<Text> {
    if every link in links {
      group.has(key_of(link.name)) == group.has(key_of(link.same_as))
    } {
      every name: Text { group.has(name) == group.has(result.variety_of(name)) }
    }
  }

  var names = Grouping()
  for link in links { names.join(key_of(link.name), key_of(link.same_as)) }
  names
}

fn spellings_in(reports: [Report], links: [Link]) -> Map<Text, Text> {
  var uses = Map<(Bool, Text), Int>()
  for report in reports {
    for at, visit in report.visits {
      is_earlier = at < report.visits.size - 1
      for plot in visit.plots { uses.get_or_insert((is_earlier, tidy(plot.name)), 0) += 1 }
    }
  }

  // The commonest wins, and a tie goes to the one that sorts first. Earlier visits only spell the
  // names that nobody uses now, so being revisited gives no more say.
  ranked = uses.map(((is_earlier, spelling), count) => (is_earlier, -count, spelling)).sorted()
  var spellings = Map<Text, Text>()
  for (_, _, spelling) in ranked { _ = spellings.get_or_insert(key_of(spelling), spelling) }

  // A link outlasts the households that reported its names.
  for link in links {
    for name in [link.name, link.same_as] { _ = spellings.get_or_insert(key_of(name), tidy(name)) }
  }

  spellings
}

pub fn CropSurvey.spelling(self, name_key: Str) -> Text {
  @spellings.get(name_key) else panic("every reported or linked name has a spelling")
}

// Returns the key of the variety that a name is counted as, however it's written.
pub fn CropSurvey.variety_called(self, name: Str) -> Text { @names.variety_of(key_of(name)) }

// Gives each variety's names, apart from its main one.
pub fn CropSurvey.other_names(self, names: Grouping) -> Map<Text, List<Text>> {
  var found = Map<Text, List<Text>>()
  for name_key in alphabetical(@spellings.keys().filter(it => names.variety_of(it) != it)) {
    found.get_or_insert(names.variety_of(name_key), []).push(@spelling(name_key))
  }

  found
}

pub fn CropSurvey.collected(self, names: Grouping) -> Set<Text> {
  claim every variety: Text {
    result.has(variety) == figures.is_collected(@samples, names, variety)
  }

  trusted = @samples.filter(it => not it.is_in_doubt)
  Set.of(trusted.map(it => names.variety_of(key_of(it.sample.name))))
}

// How many households grow the crop now.
pub fn CropSurvey.households(self) -> Int {
  @reports.count(report => not report.latest().plots.is_empty())
}

pub fn CropSurvey.tallies(self, names: Grouping) -> Map<Text, Tally> {
  claim are_tallies_of(result, @reports, names)

  farms = @reports.map(report => farm_of(report.latest().plots))
  proof tally_counts_reports(farms, @reports, names)
  tally(farms, names)
}

pub data VillageShare { key id: Text, name: Text, grown: Tally }

// Gives each variety's villages, beginning with the one where the most households grow it.
pub fn CropSurvey.village_shares(self, names: Grouping) -> Map<Text, List<VillageShare>> {
  claim every variety: Text {
    are_shares_of(listed_under(result, variety), @villages, @reports, names, variety)
  }

  claim every variety: Text { has_commonest_first(listed_under(result, variety)) }

  farms = farms_by_village(@reports)
  var shares = Map<Text, List<VillageShare>>()
  for at, village in @villages {
    invariant has_shares(shares, @villages[..at], @reports, names)

    spec before = shares
    tallies = tally(farms.get(village.id) else [], names)
    add_village(edit shares, village, tallies)
    proof village_is_added(before, shares, tallies, farms, self, at, names)
  }

  spec unsorted = shares
  put_commonest_first(edit shares)
  proof sorting_keeps_shares(unsorted, shares, self, names)
  shares
}

spec fn listed_under<T>(lists: Map<Text, List<T>>, key: Str) -> [T] { lists.get(key) else [] }

fn farms_by_village(reports: [Report]) -> Map<Text, List<Farm>> {
  claim every id: Text {
    are_farms_of(listed_under(result, id), in_village(reports, id))
  }

  var farms = Map<Text, List<Farm>>()
  for at, report in reports {
    invariant every id: Text {
      are_farms_of(listed_under(farms, id), in_village(reports[..at], id))
    }

    farms.get_or_insert(report.village_id, []).push(farm_of(report.latest().plots))
  }

  farms
}

fn add_village(
  edit shares: Map<Text, List<VillageShare>>,
  village: Village,
  tallies: Map<Text, Tally>,
) {
  claim every variety: Text {
    has_gained(
      listed_under(old shares, variety),
      listed_under(shares, variety),
      village,
      tallies.get(variety),
    )
  }

  for variety, grown in tallies {
    invariant every other: Text {
      has_gained(
        listed_under(old shares, other),
        listed_under(shares, other),
        village,
        if _rest.has(other) { none } else { tallies.get(other) },
      )
    }

    shares.get_or_insert(variety, [])
      .push(VillageShare { id: village.id, name: village.name, grown })
  }
}

fn put_commonest_first(edit shares: Map<Text, List<VillageShare>>) {
  claim every variety: Text {
    is_permutation(listed_under(shares, variety), listed_under(old shares, variety))
      and has_commonest_first(listed_under(shares, variety))
  }

  for _, edit listed in shares { listed.sort_by(share => -share.grown.households) }
}

pub fn farm_of(plots: [Plot]) -> Farm {
  claim is_farm_of(result.plantings, plots)
  claim every names: Grouping {
    every variety: Text {
      counting.grows(result.plantings, names, variety) == figures.grows(plots, names, variety)
    }
  }

  Farm { plantings: plots.map(planting_of) }
}

fn planting_of(plot: Plot) -> Planting {
  Planting { name: key_of(plot.name), land: plot.area.land() }
}
