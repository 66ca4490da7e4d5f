// Puts each variety in its box, and in the order to collect them.
part proofs/varieties

import server/backend { Staff }
import ../share/boxes { Cell, Tally }
import ../share/naming { key_of }
import ./access { Report }
import ./crop_survey { CropSurvey, VillageShare }
import ./crops { Crop }
import ./figures {
  add_up_to, are_shares_of, box_of, growers, has_commonest_first, has_each_village_once, in_village,
  is_tally_of, land,
}
import ./villages { Village }
import ./grouping { Grouping }
import ./state { State }

pub data Variety {
  crop: Crop,
  name_key: Text,
  name: Text,
  other_names: List<Text>,
  grown: Tally,
  cell: Cell,
  villages: List<VillageShare>,
  is_collected: Bool,
}

spec fn is_right(variety: Variety, survey: CropSurvey, names: Grouping) -> Bool {
  variety.crop == survey.crop
    and is_tally_of(variety.grown, survey.reports, names, variety.name_key)
    and variety.cell == box_of(variety.grown, survey.crop.lines)
    and are_shares_of(variety.villages, survey.villages, survey.reports, names, variety.name_key)
    and has_commonest_first(variety.villages)
    and variety.is_collected
      == survey.sampled_names.any(name => names.variety_of(key_of(name)) == variety.name_key)
}

// Gives the varieties that there would be if the names were grouped in this way.
pub fn of_crop(survey: CropSurvey, names: Grouping) -> List<Variety> {
  claim is_in_collecting_order(result)
  claim every name_key: Text {
    result.count(it => it.name_key == name_key)
      == if growers(survey.reports, names, name_key) > 0 { 1 } else { 0 }
  }

  claim every variety in result { is_right(variety, survey, names) }

  // No household is lost or counted twice on the way from the villages to the total.
  claim if has_each_village_once(survey.villages, survey.reports) {
    every variety in result { add_up_to(variety.villages, variety.grown) }
  }

  var other_names = Map<Text, List<Text>>()
  for name_key in survey.spellings.keys().sorted() {
    main = names.variety_of(name_key)
    if main != name_key {
      other_names.get_or_insert(main, []).push(survey.spelling(name_key))
    }
  }

  collected = Set.of(survey.sampled_names.map(name => names.variety_of(key_of(name))))
  shares = survey.village_shares(names)
  found = survey.tallies(names).map((name_key, grown) => Variety {
    crop: survey.crop,
    name_key,
    name: survey.spelling(name_key),
    other_names: other_names.get(name_key) else [],
    grown,
    cell: survey.crop.lines.cell_for(grown.households, grown.square_meters),
    villages: shares.get(name_key) else [],
    is_collected: collected.has(name_key),
  })

  prove found.all_distinct(it => it.name_key)
  prove every name_key: Text {
    found.any(it => it.name_key == name_key) == (growers(survey.reports, names, name_key) > 0)
  }

  prove every name_key: Text { found.count(it => it.name_key == name_key) <= 1 }
  prove every variety in found { is_right(variety, survey, names) }
  prove if has_each_village_once(survey.villages, survey.reports) {
    every variety in found { add_up_to(variety.villages, variety.grown) }
  } by {
    prove every variety in found { add_up_to(variety.villages, variety.grown) } by {
      villages_add_up(survey.villages, survey.reports, names, variety.name_key)
    }
  }

  in_collecting_order(found)
}

pub fn of_all_crops(db: State, curator: Staff) -> List<Variety> {
  claim if succeeds { is_in_collecting_order(result) }

  var found = List<Variety>()
  for crop in crops.all(db) {
    survey = CropSurvey(db, curator, crop.id)
    found.append(of_crop(survey, survey.names))
  }

  in_collecting_order(found)
}

// The order to collect, as NOTES.md gives it. This doesn't go by the order of Cell's cases, as the
// sort does, so moving one of those is noticed.
spec fn urgency(cell: Cell) -> Int {
  match cell {
    :few_small => 4
    :few_large => 3
    :many_small => 2
    :many_large => 1
  }
}

// Within a box, fewer households come first, and then less land.
spec fn may_come_before(a: Variety, b: Variety) -> Bool {
  if a.cell != b.cell { return urgency(a.cell) > urgency(b.cell) }
  if a.grown.households != b.grown.households { return a.grown.households < b.grown.households }
  a.grown.square_meters <= b.grown.square_meters
}

pub spec fn is_in_collecting_order(listed: [Variety]) -> Bool {
  every later in 0..listed.size {
    every earlier in 0..later { may_come_before(listed[earlier], listed[later]) }
  }
}

fn in_collecting_order(found: [Variety]) -> List<Variety> {
  claim is_permutation(result, found)
  claim is_in_collecting_order(result)

  // A variety that few grow on small plots never waits behind one from another box.
  claim every later in 0..result.size {
    every earlier in 0..later {
      if result[later].cell is :few_small { result[earlier].cell is :few_small }
    }
  }

  found.sorted_by(
    it => (Int(it.cell), it.grown.households, it.grown.square_meters, it.name_key[..])
  )
}
