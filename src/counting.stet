// Counts households and land. Every such figure in the app comes from `tally`.
import ../share/area { Land }
import ../share/boxes { Tally }
import ./grouping { Grouping }

type PlotLand = Land where it >= 0

// `name` is a local name's key.
pub data Planting { name: Text, land: PlotLand }

// What one household grows of one crop.
pub data Farm { plantings: List<Planting> }

pub spec fn grows(plantings: [Planting], names: Grouping, variety: Str) -> Bool {
  plantings.any(planting => names.variety_of(planting.name) == variety)
}

pub spec fn land_under(plantings: [Planting], names: Grouping, variety: Str) -> Int {
  plantings.sum(it => if names.variety_of(it.name) == variety { it.land } else { 0 })
}

spec fn households_of(tallies: Map<Text, Tally>, variety: Str) -> Int {
  tallies.get(variety)?.households else 0
}

spec fn land_of(tallies: Map<Text, Tally>, variety: Str) -> Int {
  tallies.get(variety)?.land else 0
}

// Gives the figures for each variety that someone grows.
pub fn tally(farms: [Farm], names: Grouping) -> Map<Text, Tally> {
  // A household counts once for a variety, and its areas are added together.
  claim every variety: Text {
    households_of(result, variety) == farms.count(it => grows(it.plantings, names, variety))
      and land_of(result, variety) == farms.sum(it => land_under(it.plantings, names, variety))
  }

  // No linking can make a variety look more common than the households that there are.
  claim every _, counted in result { 1 <= counted.households <= farms.size }

  var tallies = Map<Text, Tally>()
  for farm in farms { add_household(edit tallies, land_by_variety(farm, names)) }

  tallies
}

fn land_by_variety(farm: Farm, names: Grouping) -> Map<Text, Land> {
  claim every variety: Text { result.has(variety) == grows(farm.plantings, names, variety) }
  claim every variety: Text {
    (result.get(variety) else 0) == land_under(farm.plantings, names, variety)
  }

  var land = Map<Text, Land>()
  for planting in farm.plantings {
    land.get_or_insert(names.variety_of(planting.name), 0) += planting.land
  }

  land
}

// Whether a variety has gained one household with this `land`, or is as it was if there's none.
spec fn is_added(
  before: Map<Text, Tally>,
  after: Map<Text, Tally>,
  variety: Str,
  land: Land?,
) -> Bool {
  added = land else return after.get(variety) == before.get(variety)
  after.has(variety)
    and households_of(after, variety) == households_of(before, variety) + 1
    and land_of(after, variety) == land_of(before, variety) + added
}

fn add_household(edit tallies: Map<Text, Tally>, land: Map<Text, Land>) {
  claim every variety: Text { is_added(old tallies, tallies, variety, land.get(variety)) }

  for variety, added in land {
    invariant every other: Text {
      is_added(old tallies, tallies, other, if _rest.has(other) { none } else { land.get(other) })
    }

    edit counted = tallies.get_or_insert(variety, Tally {})
    counted.households += 1
    counted.land += added
  }
}

test "a household with two linked names counts once, with its areas added" {
  red = Planting { name: "red", land: 30 }
  farms = [Farm { plantings: [red, Planting { name: "rato", land: 5 }] }, Farm { plantings: [red] }]
  var names = Grouping()
  expect tally(farms, names).get("rato") == Tally { households: 1, land: 5 }
  names.join("rato", "red")
  expect tally(farms, names).values() == [Tally { households: 2, land: 65 }]
}
