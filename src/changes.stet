// What the return visits show, over every crop.
import server/backend { Staff }
import ../share/naming { key_of }
import ./crop_survey { CropSurvey }
import ./crops
import ./lost { LostVariety }
import ./state { State }
import ./varieties { Variety }

pub data Changes {
  households: Int,
  revisited: Int,
  slipping: List<Variety>,
  no_longer_grown: List<LostVariety>,
}

export query overview(curator: Staff, db: State) -> Changes {
  var slipping = List<Variety>(), gone = List<LostVariety>()
  for crop in crops.all(db) {
    found = of_crop(db, curator, crop.id)
    slipping.append(found.slipping)
    gone.append(found.no_longer_grown)
  }

  households = db.households.size()
  Changes {
    households,
    revisited: households - db.households.count_by(it => it.visits, 1),
    slipping: greatest_loss_first(slipping),
    no_longer_grown: gone.sorted_by(it => (key_of(it.crop.name), it.name_key[..])),
  }
}

pub data CropChanges { slipping: List<Variety>, no_longer_grown: List<LostVariety> }

pub fn of_crop(db: State, curator: Staff, crop_id: Str) -> CropChanges {
  survey = CropSurvey(db, curator, crop_id)
  CropChanges {
    slipping: varieties.of_crop(survey, survey.names).filter(it => it.is_slipping),
    no_longer_grown: lost.of_crop(survey, survey.names),
  }
}

fn greatest_loss_first(found: [Variety]) -> List<Variety> {
  claim is_permutation(result, found)

  // The second sort keeps this order for equal shares, which it compares without rounding.
  var ordered = found.sorted_by(it => (it.grown.households, key_of(it.crop.name), it.name_key[..]))
  ordered.sort_with((a, b) => a.trend.now * b.trend.then < b.trend.now * a.trend.then)
  ordered
}
