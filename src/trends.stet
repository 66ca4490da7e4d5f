// How each variety has changed. Only revisited households count, so that surveying new ones never
// looks like a recovery.
import ../share/boxes { Tally }
import ./access { Report }
import ./counting { Farm, tally }
import ./crop_survey { farm_of }
import ./figures { growers_now, growers_then, is_trend_of }
import ./grouping { Grouping }

// How many of them grew a variety at their first visit, and how many grow it at their latest.
pub data Trend { then: Int = 0, now: Int = 0 }

pub fn Trend.has_lost_a_third(self) -> Bool { @then > 0 and 3 * @now <= 2 * @then }

pub type Trends { then: Map<Text, Tally>, now: Map<Text, Tally> }

pub fn Trends.new(reports: [Report], names: Grouping) -> Trends {
  claim every variety: Text { is_trend_of(result.of(variety), reports, names, variety) }

  var first = List<Farm>(), latest = List<Farm>()
  for at, report in reports {
    invariant every variety: Text {
      first.count(it => counting.grows(it.plantings, names, variety))
          == growers_then(reports[..at], names, variety)
        and latest.count(it => counting.grows(it.plantings, names, variety))
          == growers_now(reports[..at], names, variety)
    }

    if not report.is_revisited() { continue }
    first.push(farm_of(report.visits[0].plots))
    latest.push(farm_of(report.latest().plots))
  }

  Trends { then: tally(first, names), now: tally(latest, names) }
}

pub fn Trends.of(self, variety: Str) -> Trend {
  Trend { then: @then.get(variety)?.households else 0, now: @now.get(variety)?.households else 0 }
}

expect [(3, 2), (4, 3), (1, 0), (1, 1), (0, 0), (20, 6)].map(
  ((then, now)) => Trend { then, now }.has_lost_a_third()
) == [true, false, true, false, false, true]
