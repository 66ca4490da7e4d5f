// Puts each variety in its box, and in the order to collect them.
part proofs/varieties

import server/backend { Staff }
import ../share/boxes { Cell, Tally }
import ../share/naming { sort_key }
import ./access { Report }
import ./crop_survey { CropSurvey, VillageShare }
import ./crops { Crop }
import ./figures {
  are_shares_of, box_of, growers, has_commonest_first, has_each_village_once, in_village,
  is_tally_of, land,
}
import ./grouping { Grouping }
import ./state { State }
import ./trends { Trend, Trends }
import ./villages { Village }

// One that someone grows now.
pub data Variety {
  crop: Crop,
  name_key: Text,
  name: Text,
  other_names: List<Text>,
  grown: Tally,
  cell: Cell,
  villages: List<VillageShare>,
  trend: Trend,
  is_slipping: Bool,
  is_collected: Bool,
}

// Its figures, box, villages and trend are the ones that the reports call for.
pub spec fn is_right(variety: Variety, survey: CropSurvey, names: Grouping) -> Bool {
  Variety { crop, name_key, grown, cell, villages: shares, is_collected, .. } = variety
  crop == survey.crop
    and is_tally_of(grown, survey.reports, names, name_key)
    and cell == box_of(grown, crop.lines)
    and are_shares_of(shares, survey.villages, survey.reports, names, name_key)
    and has_commonest_first(shares)
    and figures.is_trend_of(variety.trend, survey.reports, names, name_key)
    and variety.is_slipping == figures.is_slipping(survey.reports, names, name_key)
    and is_collected == figures.is_collected(survey.samples, names, name_key)
}

// Of this crop, it has each variety that someone grows exactly once, and no other.
pub spec fn is_list_for(listed: [Variety], survey: CropSurvey, names: Grouping) -> Bool {
  has_each_once = every name_key: Text {
    times = listed.count(it => it.crop.id == survey.crop.id and it.name_key == name_key)
    times == if growers(survey.reports, names, name_key) > 0 { 1 } else { 0 }
  }

  has_each_once and every variety in listed {
    if variety.crop.id == survey.crop.id { is_right(variety, survey, names) }
  }
}

// The same, for the interviews, links and samples that are saved.
pub spec fn is_saved_list_for(listed: [Variety], db: State, crop_id: Str) -> Bool {
  any survey: CropSurvey {
    survey.is_read_from(db, crop_id) and is_list_for(listed, survey, survey.names)
  }
}

// No household is lost or counted twice between a variety's villages and its totals.
pub spec fn villages_add_up(listed: [Variety]) -> Bool {
  every variety in listed {
    variety.villages.sum(it => it.grown.households) == variety.grown.households
      and variety.villages.sum(it => it.grown.land) == variety.grown.land
  }
}

// Gives the varieties that there would be if the names were grouped in this way.
pub fn of_crop(survey: CropSurvey, names: Grouping) -> List<Variety> {
  claim is_list_for(result, survey, names) and result.all(it => it.crop == survey.crop)
  claim is_in_collecting_order(result)
  claim if has_each_village_once(survey.villages, survey.reports) { villages_add_up(result) }

  (other_names, collected) = (survey.other_names(names), survey.collected(names))
  shares = survey.village_shares(names)
  changes = Trends(survey.reports, names)
  found = survey.tallies(names).map((name_key, grown) => Variety {
    crop: survey.crop,
    name_key,
    name: survey.spelling(name_key),
    other_names: other_names.get(name_key) else [],
    grown,
    cell: survey.crop.lines.cell_for(grown.households, grown.land),
    villages: shares.get(name_key) else [],
    trend: changes.of(name_key),
    is_slipping: changes.of(name_key).has_lost_a_third(),
    is_collected: collected.has(name_key),
  })

  prove found.all_distinct(it => it.name_key)
  prove every name_key: Text {
    found.any(it => it.name_key == name_key) == (growers(survey.reports, names, name_key) > 0)
  }

  prove every name_key: Text { found.count(it => it.name_key == name_key) <= 1 }
  prove every variety in found { is_right(variety, survey, names) }
  prove every name_key: Text {
    found.count(it => it.crop.id == survey.crop.id and it.name_key == name_key)
      == found.count(it => it.name_key == name_key)
  }

  prove is_list_for(found, survey, names)
  proof right_varieties_add_up(found, survey, names)
  in_collecting_order(found)
}

fn of_saved_crop(db: State, curator: Staff, crop_id: Str) -> List<Variety> {
  claim succeeds == (db.crops.row(crop_id) is not none)
  claim if succeeds {
    is_saved_list_for(result, db, crop_id) and result.all(it => it.crop.id == crop_id)
  }

  claim if succeeds and db.is_valid() { villages_add_up(result) }

  survey = CropSurvey(db, curator, crop_id)
  of_crop(survey, survey.names)
}

pub fn of_all_crops(db: State, curator: Staff) -> List<Variety> {
  claim succeeds and every id: Text {
    if db.crops.row(id) is not none { is_saved_list_for(result, db, id) }
  }

  claim succeeds and every variety in result { db.crops.row(variety.crop.id) is not none }
  claim succeeds and is_in_collecting_order(result)
  claim if db.is_valid() { succeeds and villages_add_up(result) }

  listed = crops.all(db)
  var found = List<Variety>()
  for at, crop in listed {
    invariant every i in 0..at { is_saved_list_for(found, db, listed[i].id) }
    invariant every variety in found { listed[..at].any(it => it.id == variety.crop.id) }
    invariant if db.is_valid() { villages_add_up(found) }

    more = of_saved_crop(db, curator, crop.id)

    proof other_crops_dont_matter(more, found, db, crop.id)
    found.append(more)
  }

  ordered = in_collecting_order(found)
  prove every crop in listed { is_saved_list_for(ordered, db, crop.id) } by {
    order_doesnt_matter(ordered, found, db, crop.id)
  }

  ordered
}

// The order to collect, as NOTES.md gives it. This doesn't go by the order of Cell's cases, as the
// sort does, so moving one of those is noticed.
spec fn urgency(cell: Cell) -> Int {
  match cell {
    :few_small => 4
    :few_large => 3
    :many_small => 2
    :many_large => 1
  }
}

// Within a box, fewer households come first, and then less land.
spec fn may_come_before(a: Variety, b: Variety) -> Bool {
  if a.cell != b.cell { return urgency(a.cell) > urgency(b.cell) }
  if a.grown.households != b.grown.households { return a.grown.households < b.grown.households }
  a.grown.land <= b.grown.land
}

pub spec fn is_in_collecting_order(listed: [Variety]) -> Bool {
  every later in 0..listed.size {
    every earlier in 0..later { may_come_before(listed[earlier], listed[later]) }
  }
}

fn in_collecting_order(found: [Variety]) -> List<Variety> {
  claim is_permutation(result, found)
  claim is_in_collecting_order(result)

  // A variety that few grow on small plots never waits behind one from another box.
  claim every later in 0..result.size {
    every earlier in 0..later {
      if result[later].cell is :few_small { result[earlier].cell is :few_small }
    }
  }

  found.sorted_by(it => (Int(it.cell), it.grown.households, it.grown.land, sort_key(it.name_key)))
}
