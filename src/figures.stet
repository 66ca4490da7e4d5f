// What a variety's figures have to be, given the households' reports. Only claims use these. All
// that they share with the code is a name's key and its variety.
import time
import ../share/boxes { Cell, Lines, Tally }
import ../share/interview { Plot }
import ../share/naming { key_of }
import ./access { Report }
import ./crop_survey { VillageShare }
import ./doubt { CheckedSample }
import ./grouping { Grouping }
import ./state { Sample }
import ./trends { Trend }
import ./villages { Village }
import ./whereabouts { Location }

spec fn is_under(plot: Plot, names: Grouping, variety: Str) -> Bool {
  names.variety_of(key_of(plot.name)) == variety
}

pub spec fn grows(plots: [Plot], names: Grouping, variety: Str) -> Bool {
  plots.any(plot => is_under(plot, names, variety))
}

pub spec fn land_under(plots: [Plot], names: Grouping, variety: Str) -> Int {
  plots.sum(plot => if is_under(plot, names, variety) { plot.area.billionths() } else { 0 })
}

// What the household had at its latest visit.
pub spec fn plots_now(report: Report) -> [Plot] { report.visits[report.visits.size - 1].plots }

pub spec fn growers(reports: [Report], names: Grouping, variety: Str) -> Int {
  reports.count(report => grows(plots_now(report), names, variety))
}

pub spec fn land(reports: [Report], names: Grouping, variety: Str) -> Int {
  reports.sum(report => land_under(plots_now(report), names, variety))
}

// A household counts once, however many of the variety's names it reported, and its areas are
// added.
pub spec fn is_tally_of(grown: Tally, reports: [Report], names: Grouping, variety: Str) -> Bool {
  grown.households == growers(reports, names, variety)
    and grown.land == land(reports, names, variety)
}

// It has just the varieties that someone grows.
pub spec fn are_tallies_of(tallies: Map<Text, Tally>, reports: [Report], names: Grouping) -> Bool {
  every variety: Text {
    match tallies.get(variety) {
      some(grown) => grown.households > 0 and is_tally_of(grown, reports, names, variety)
      none => growers(reports, names, variety) == 0
    }
  }
}

// A variety that's exactly on a line counts as many, or as large.
pub spec fn box_of(grown: Tally, lines: Lines) -> Cell {
  are_few = grown.households < lines.many_households
  are_small = grown.land < grown.households * lines.large_plot.billionths()
  match (are_few, are_small) {
    (true, true) => :few_small
    (true, false) => :few_large
    (false, true) => :many_small
    (false, false) => :many_large
  }
}

// Of the households with several visits, those that grew it at the first.
pub spec fn growers_then(reports: [Report], names: Grouping, variety: Str) -> Int {
  reports.count(report => report.visits.size > 1 and grows(report.visits[0].plots, names, variety))
}

// Of the same households, those that grow it at the latest.
pub spec fn growers_now(reports: [Report], names: Grouping, variety: Str) -> Int {
  reports.count(report => report.visits.size > 1 and grows(plots_now(report), names, variety))
}

pub spec fn is_trend_of(trend: Trend, reports: [Report], names: Grouping, variety: Str) -> Bool {
  trend.then == growers_then(reports, names, variety)
    and trend.now == growers_now(reports, names, variety)
}

// Someone still grows it, its then is above zero, and its now is at most two thirds of that.
pub spec fn is_slipping(reports: [Report], names: Grouping, variety: Str) -> Bool {
  (then, now) = (growers_then(reports, names, variety), growers_now(reports, names, variety))
  growers(reports, names, variety) > 0 and then > 0 and now <= then * 2 / 3
}

// Whether any of the household's visits has the variety.
pub spec fn has_grown(report: Report, names: Grouping, variety: Str) -> Bool {
  report.visits.any(visit => grows(visit.plots, names, variety))
}

pub spec fn is_in_any_visit(reports: [Report], names: Grouping, variety: Str) -> Bool {
  reports.any(report => has_grown(report, names, variety))
}

pub spec fn is_no_longer_grown(reports: [Report], names: Grouping, variety: Str) -> Bool {
  is_in_any_visit(reports, names, variety) and growers(reports, names, variety) == 0
}

// Whether the household's visit on that day has the variety.
pub spec fn grew_on(report: Report, names: Grouping, variety: Str, day: time.Date) -> Bool {
  opaque
  report.visits.any(visit => visit.date == day and grows(visit.plots, names, variety))
}

pub spec fn is_seen_on(reports: [Report], names: Grouping, variety: Str, day: time.Date) -> Bool {
  reports.any(report => grew_on(report, names, variety, day))
}

// A visit on that date has the variety, and no later one does.
pub spec fn is_last_seen(
  date: time.Date,
  reports: [Report],
  names: Grouping,
  variety: Str,
) -> Bool {
  opaque
  is_seen_on(reports, names, variety, date) and every day: time.Date {
    if is_seen_on(reports, names, variety, day) { day <= date }
  }
}

// Those of these villages where any visit has the variety.
pub spec fn villages_reporting(
  villages: [Village],
  reports: [Report],
  names: Grouping,
  variety: Str,
) -> [Village] {
  villages.filter(
    village => reports.any(it => it.village_id == village.id and has_grown(it, names, variety))
  )
}

pub spec fn in_village(reports: [Report], village_id: Str) -> [Report] {
  reports.filter(report => report.village_id == village_id)
}

pub spec fn are_any_called(plots: [Plot], name_key: Str) -> Bool {
  plots.any(plot => key_of(plot.name) == name_key)
}

// Whether any of the household's visits has this local name.
pub spec fn has_name(report: Report, name_key: Str) -> Bool {
  report.visits.any(visit => are_any_called(visit.plots, name_key))
}

// It's unconfirmed, and no visit in its village has its own name. Links don't come into it.
pub spec fn is_in_doubt(sample: Sample, reports: [Report]) -> Bool {
  not sample.is_confirmed and not reports.any(report => {
    report.village_id == sample.village_id and has_name(report, key_of(sample.name))
  })
}

pub spec fn is_collected(samples: [CheckedSample], names: Grouping, variety: Str) -> Bool {
  samples.any(it => not it.is_in_doubt and names.variety_of(key_of(it.sample.name)) == variety)
}

// There's one share for each of these villages that grows the variety, with its own households'
// figures, and no other share.
pub spec fn are_shares_of(
  shares: [VillageShare],
  villages: [Village],
  reports: [Report],
  names: Grouping,
  variety: Str,
) -> Bool {
  are_right = every share in shares {
    villages.any(it => it.id == share.id and it.name == share.name)
      and is_tally_of(share.grown, in_village(reports, share.id), names, variety)
  }

  are_all_there = every id: Text {
    shares.count(it => it.id == id)
      == if growers(in_village(reports, id), names, variety) > 0 {
        villages.count(it => it.id == id)
      } else {
        0
      }
  }

  are_right
    and are_all_there
    and shares.sum(it => it.grown.households)
      == villages.sum(it => growers(in_village(reports, it.id), names, variety))
    and shares.sum(it => it.grown.land)
      == villages.sum(it => land(in_village(reports, it.id), names, variety))
}

pub spec fn has_commonest_first(shares: [VillageShare]) -> Bool {
  every i in 1..shares.size { shares[i - 1].grown.households >= shares[i].grown.households }
}

// `there` has the reports from its own village. It names just those who offer seed and grow the
// variety now.
pub spec fn is_location_of(
  location: Location,
  there: [Report],
  names: Grouping,
  variety: Str,
) -> Bool {
  is_tally_of(location.grown, there, names, variety)
    and is_last_seen(location.last_seen, there, names, variety)
    and every name: Text {
      location.seed_donors.has(name)
        == there.any(it => it.seed_donor == name and grows(plots_now(it), names, variety))
    }
}

// There's one for each of these villages where any visit has the variety, and no other.
pub spec fn are_locations_of(
  listed: [Location],
  villages: [Village],
  reports: [Report],
  names: Grouping,
  variety: Str,
) -> Bool {
  are_right = every location in listed {
    villages.any(it => it.id == location.id and it.name == location.village)
      and is_location_of(location, in_village(reports, location.id), names, variety)
  }

  are_right and every id: Text {
    listed.count(it => it.id == id)
      == if is_in_any_visit(in_village(reports, id), names, variety) {
        villages.count(it => it.id == id)
      } else {
        0
      }
  }
}

// The most households come first, and the villages that have none go by the most recently seen.
pub spec fn has_likeliest_first(listed: [Location]) -> Bool {
  every i in 1..listed.size {
    (before, after) = (listed[i - 1], listed[i])
    before.grown.households >= after.grown.households
      and (before.grown.households > 0 or before.last_seen >= after.last_seen)
  }
}

// A survey that's read from a valid State has this, and it's why the villages add up.
pub spec fn has_each_village_once(villages: [Village], reports: [Report]) -> Bool {
  every report in reports { villages.count(it => it.id == report.village_id) == 1 }
}
