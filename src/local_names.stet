// A crop's local names and its links, with the evidence that a curator judges them by.
import server/backend { Staff }
import ../share/boxes { Tally }
import ../share/interview { Plot }
import ../share/naming { alphabetical, key_of }
import ./account
import ./crop_survey { CropSurvey }
import ./crops { Crop }
import ./grouping { Grouping }
import ./links { Pair }
import ./state { State }
import ./suggestions

// The figures are this name's own, as if it weren't linked.
pub data LocalName {
  key name: Text,
  counted_as: Text,
  grown: Tally,
  villages: List<Text>,
  descriptions: List<Text>,
}

pub data ShownLink {
  key id: Text,
  name: Text,
  same_as: Text,
  reason: Text,
  curator: Text,
  at: Moment,
}

pub data NameBook {
  crop: Crop,
  names: List<LocalName>,
  links: List<ShownLink>,
  suggested: List<Pair>,
  has_more_to_suggest: Bool,
}

const max_descriptions = 3
const max_suggestions = 100

// This is none while the survey has no crops.
export query book(curator: Staff, db: State, crop_id: Text) -> NameBook? {
  crop = try crops.chosen_or_first(db, crop_id)
  survey = CropSurvey(db, curator, crop.id)
  names = names_in(survey)
  var suggested = suggestions.among(db, crop.id, names, max_suggestions + 1)
  has_more_to_suggest = suggested.size > max_suggestions
  suggested.truncate(max_suggestions)
  NameBook { crop, names, links: links_in(db, survey), suggested, has_more_to_suggest }
}

pub fn names_in(survey: CropSurvey) -> List<LocalName> {
  (tallies, shares) = (survey.tallies(Grouping()), survey.village_shares(Grouping()))
  descriptions = descriptions_in(survey)
  alphabetical(survey.spellings.keys()).map(name_key => LocalName {
    name: survey.spelling(name_key),
    counted_as: survey.spelling(survey.names.variety_of(name_key)),
    grown: tallies.get(name_key) else Tally {},
    villages: shares.get(name_key)?.map(share => share.name) else [],
    descriptions: descriptions.get(name_key) else [],
  })
}

// Gives a few different descriptions of each name, beginning with those from the latest visits.
fn descriptions_in(survey: CropSurvey) -> Map<Text, List<Text>> {
  var found = Map<Text, List<Text>>()
  for report in survey.reports { add_descriptions(edit found, report.latest().plots) }
  for report in survey.reports {
    for visit in report.earlier() { add_descriptions(edit found, visit.plots) }
  }

  found
}

fn add_descriptions(edit found: Map<Text, List<Text>>, plots: [Plot]) {
  for plot in plots {
    if plot.description.is_blank() { continue }
    edit kept = found.get_or_insert(key_of(plot.name), [])
    if kept.size < max_descriptions and not kept.has(plot.description) {
      kept.push(plot.description)
    }
  }
}

// Gives the newest first.
pub fn links_in(db: State, survey: CropSurvey) -> List<ShownLink> {
  db.links.all().under(survey.crop.id).reversed().map(row => {
    link = row.value()
    ShownLink {
      id: row.key().1,
      name: survey.spelling(key_of(link.name)),
      same_as: survey.spelling(key_of(link.same_as)),
      reason: link.reason,
      curator: account.name_of(db, link.curator_id),
      at: link.at,
    }
  })
}
