// All that a curator needs to go and collect one variety.
import calls
import server/backend { Staff }
import ../share/naming { key_of }
import ./account
import ./crop_survey { CropSurvey }
import ./figures
import ./local_names { LocalName, ShownLink }
import ./samples { ShownSample }
import ./state { State }
import ./varieties { Variety }

// Whom to ask in one village: the officers who found the variety, and the households that offer
// seed.
pub data Contacts { officers: List<Text> = [], seed_donors: List<Text> = [] }

pub data VarietyDetails {
  variety: Variety,
  crop_households: Int,
  contacts: Map<Text, Contacts>,  // by village id
  names: List<LocalName>,
  links: List<ShownLink>,
  samples: List<ShownSample>,
}

// Any of a variety's names finds it, so its address still works after a link or a separation.
export query by_name(curator: Staff, db: State, crop_id: Text, name: Text) -> VarietyDetails {
  claim if succeeds {
    any saved: CropSurvey {
      saved.is_read_from(db, crop_id)
        and result.variety.name_key == saved.names.variety_of(key_of(name))
        and varieties.is_right(result.variety, saved, saved.names)
    }
  }

  claim if succeeds {
    every shown in result.samples { samples.is_shown_rightly(db, shown) }
  }

  // It's only refused if nobody grows the variety.
  claim if fails and db.is_valid() and db.crops.row(crop_id) is not none {
    any saved: CropSurvey {
      saved.is_read_from(db, crop_id)
        and figures.growers(saved.reports, saved.names, saved.names.variety_of(key_of(name))) == 0
    }
  }

  survey = CropSurvey(db, curator, crop_id)
  name_key = survey.variety_called(name)
  variety = varieties.of_crop(survey, survey.names).first_where(it => it.name_key == name_key)
    else fail calls.not_found("No household reports that variety.")

  VarietyDetails {
    variety,
    crop_households: survey.households(),
    contacts: contacts_for(db, survey, name_key),
    names: local_names.names_in(survey).filter(it => it.counted_as == variety.name),
    links: local_names.links_in(db, survey)
      .filter(it => survey.variety_called(it.name) == name_key),
    samples: samples.of_variety(db, survey, name_key),
  }
}

fn contacts_for(db: State, survey: CropSurvey, name_key: Str) -> Map<Text, Contacts> {
  var found = Map<Text, Contacts>()
  for report in survey.reports {
    if not report.plots.any(plot => survey.variety_called(plot.name) == name_key) { continue }
    edit contacts = found.get_or_insert(report.village_id, Contacts {})
    officer = account.name_of(db, report.officer_id)
    if not contacts.officers.has(officer) { contacts.officers.push(officer) }
    if report.seed_donor is some(donor) { contacts.seed_donors.push(donor) }
  }

  found
}
