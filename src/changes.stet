// What the return visits show, over every crop.
part proofs/changes

import server/backend { Staff }
import ../share/naming { sort_key }
import ./crop_survey { CropSurvey }
import ./crops
import ./figures
import ./no_longer_grown { NoLongerGrown, is_list_for }
import ./state { State }
import ./varieties { Variety }

pub data Changes {
  households: Int,
  revisited: Int,
  slipping: List<Variety>,
  no_longer_grown: List<NoLongerGrown>,
}

// Of this crop, it has each variety that's slipping exactly once, and no other.
spec fn is_slipping_list(listed: [Variety], survey: CropSurvey) -> Bool {
  has_each_once = every name_key: Text {
    times = listed.count(it => it.crop.id == survey.crop.id and it.name_key == name_key)
    times == if figures.is_slipping(survey.reports, survey.names, name_key) { 1 } else { 0 }
  }

  has_each_once and every variety in listed {
    if variety.crop.id == survey.crop.id { varieties.is_right(variety, survey, survey.names) }
  }
}

// Both lists are right for the visits, links and samples that are saved for this crop.
spec fn are_saved_lists_for(
  slipping: [Variety],
  no_longer_grown: [NoLongerGrown],
  db: State,
  crop_id: Str,
) -> Bool {
  any survey: CropSurvey {
    survey.is_read_from(db, crop_id)
      and is_slipping_list(slipping, survey)
      and is_list_for(no_longer_grown, survey, survey.names)
  }
}

export query overview(curator: Staff, db: State) -> Changes {
  claim succeeds and every id: Text {
    if db.crops.row(id) is not none {
      are_saved_lists_for(result.slipping, result.no_longer_grown, db, id)
    }
  }

  claim succeeds
    and result.slipping.all(it => db.crops.row(it.crop.id) is not none)
    and result.no_longer_grown.all(it => db.crops.row(it.crop.id) is not none)

  claim succeeds and has_greatest_loss_first(result.slipping)

  listed = crops.all(db)
  var slipping = List<Variety>(), no_longer_grown = List<NoLongerGrown>()
  for at, crop in listed {
    invariant every i in 0..at {
      are_saved_lists_for(slipping, no_longer_grown, db, listed[i].id)
    }

    invariant every variety in slipping { listed[..at].any(it => it.id == variety.crop.id) }
    invariant every variety in no_longer_grown { listed[..at].any(it => it.id == variety.crop.id) }

    found = of_crop(db, curator, crop.id)
    proof other_crops_dont_matter(
      found.slipping, found.no_longer_grown, slipping, no_longer_grown, db, crop.id,
    )
    prove every i in 0..at {
      are_saved_lists_for(
        slipping + found.slipping,
        no_longer_grown + found.no_longer_grown,
        db,
        listed[i].id,
      )
    } by {
      other_crops_dont_matter(
        slipping,
        no_longer_grown,
        found.slipping,
        found.no_longer_grown,
        db,
        listed[i].id,
      )
    }

    slipping.append(found.slipping)
    no_longer_grown.append(found.no_longer_grown)
  }

  spec unsorted = no_longer_grown
  households = db.households.size()
  shown = Changes {
    households,
    revisited: households - db.households.count_by(it => it.visits, 1),
    slipping: greatest_loss_first(slipping),
    no_longer_grown: no_longer_grown.sorted_by(
      it => (sort_key(it.crop.name), sort_key(it.name_key))
    ),
  }

  prove every crop in listed {
    are_saved_lists_for(shown.slipping, shown.no_longer_grown, db, crop.id)
  } by {
    order_doesnt_matter(shown.slipping, shown.no_longer_grown, slipping, unsorted, db, crop.id)
  }

  shown
}

pub data CropChanges { slipping: List<Variety>, no_longer_grown: List<NoLongerGrown> }

pub fn of_crop(db: State, curator: Staff, crop_id: Str) -> CropChanges {
  claim succeeds == (db.crops.row(crop_id) is not none)
  claim if succeeds {
    are_saved_lists_for(result.slipping, result.no_longer_grown, db, crop_id)
      and result.slipping.all(it => it.crop.id == crop_id and it.trend.then > 0)
      and result.no_longer_grown.all(it => it.crop.id == crop_id)
  }

  survey = CropSurvey(db, curator, crop_id)
  grown = varieties.of_crop(survey, survey.names)
  CropChanges {
    slipping: grown.filter(it => it.is_slipping),
    no_longer_grown: no_longer_grown.of_crop(survey, survey.names, grown),
  }
}

// Those that have lost the same share go by how many households grow them.
spec fn may_come_before(a: Variety, b: Variety) -> Bool {
  a_lost = (a.trend.then - a.trend.now) * b.trend.then
  b_lost = (b.trend.then - b.trend.now) * a.trend.then
  if a_lost != b_lost { a_lost > b_lost } else { a.grown.households <= b.grown.households }
}

spec fn has_greatest_loss_first(listed: [Variety]) -> Bool {
  every later in 0..listed.size {
    every earlier in 0..later { may_come_before(listed[earlier], listed[later]) }
  }
}

fn greatest_loss_first(found: [Variety]) -> List<Variety> {
  proved require every variety in found { variety.trend.then > 0 }
  claim is_permutation(result, found) and has_greatest_loss_first(result)

  // The second sort keeps this order for those that tie.
  var ordered = found.sorted_by(it => (sort_key(it.crop.name), sort_key(it.name_key)))
  ordered.sort_with(is_worse_off)
  ordered
}

// This compares the shares that are left, without rounding them.
fn is_worse_off(a: Variety, b: Variety) -> Bool {
  (i128(a.trend.now) * b.trend.then, a.grown.households)
    < (i128(b.trend.now) * a.trend.then, b.grown.households)
}
