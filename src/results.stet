// What the curator's screens show of the survey as a whole.
import server/backend { Staff }
import ./crop_survey { CropSurvey }
import ./crops { Crop }
import ./state { State }
import ./varieties { Variety, is_in_collecting_order, is_saved_list_for, villages_add_up }

pub data Overview { households: Int, varieties: List<Variety> }

export query overview(curator: Staff, db: State) -> Overview {
  claim succeeds and every id: Text {
    if db.crops.row(id) is not none { is_saved_list_for(result.varieties, db, id) }
  }

  claim succeeds and every variety in result.varieties { db.crops.row(variety.crop.id) is not none }
  claim succeeds and is_in_collecting_order(result.varieties)
  claim if db.is_valid() { succeeds and villages_add_up(result.varieties) }

  Overview { households: db.households.size(), varieties: varieties.of_all_crops(db, curator) }
}

pub data CropResults { crop: Crop, households: Int, varieties: List<Variety> }

// This is none while the survey has no crops.
export query of_crop(curator: Staff, db: State, crop_id: Text) -> CropResults? {
  claim if db.crops.row(crop_id) is not none { succeeds and result?.crop.id == crop_id }
  claim if succeeds and result is some(shown) {
    is_saved_list_for(shown.varieties, db, shown.crop.id)
      and shown.varieties.all(it => it.crop.id == shown.crop.id)
      and is_in_collecting_order(shown.varieties)
      and (villages_add_up(shown.varieties) or not db.is_valid())
  }

  crop = try crops.chosen_or_first(db, crop_id)
  survey = CropSurvey(db, curator, crop.id)
  CropResults {
    crop,
    households: survey.households(),
    varieties: varieties.of_crop(survey, survey.names),
  }
}
