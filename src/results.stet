// What the curator's screens show of the survey as a whole.
import server/backend { Staff }
import ./crop_survey { CropSurvey }
import ./crops { Crop }
import ./state { State }
import ./varieties { Variety }

pub data Overview { households: Int, varieties: List<Variety> }

export query overview(curator: Staff, db: State) -> Overview {
  claim if succeeds { varieties.is_in_collecting_order(result.varieties) }

  Overview { households: db.households.size(), varieties: varieties.of_all_crops(db, curator) }
}

pub data CropResults { crop: Crop, households: Int, varieties: List<Variety> }

// This is none while the survey has no crops.
export query of_crop(curator: Staff, db: State, crop_id: Text) -> CropResults? {
  claim if succeeds and result is some(shown) { varieties.is_in_collecting_order(shown.varieties) }

  crop = try crops.chosen_or_first(db, crop_id)
  survey = CropSurvey(db, curator, crop.id)
  CropResults {
    crop,
    households: survey.reports.size,
    varieties: varieties.of_crop(survey, survey.names),
  }
}
