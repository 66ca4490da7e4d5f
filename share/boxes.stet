// The four boxes, and the two lines that divide them.
import ./area { Area, Land, square_meter }

// These are in the order to collect them. Few growers is the greater danger, since one family's
// decision can then end a variety.
pub table Cell | advice: Str     | meaning: Str {
  few_small    | "Collect first" | "Few households, small plots"
  few_large    | "Collect next"  | "Few households, large plots"
  many_small   | "Keep watch"    | "Many households, small plots"
  many_large   | "Safe for now"  | "Many households, large plots"
}

pub fn Cell.is_rare(self) -> Bool { self is :few_small | :few_large }

// How many households grow something, and all of their land under it.
pub data Tally { households: Int = 0, land: Land = 0 }

// This is rounded down, so it's under a crop's line just when the exact average is.
pub fn Tally.average_plot(self) -> Land {
  claim if @households > 0 and @land >= 0 {
    result * @households <= @land < (result + 1) * @households
  }

  if @households == 0 { 0 } else { @land / @households }
}

pub type ManyHouseholds = Int where 2 <= it <= 100_000, "Enter a number from 2 to 100,000."

// A variety that's exactly on a line counts as many, or as large.
pub data Lines { many_households: ManyHouseholds = 5, large_plot: Area = Area { amount: 0.1 } }

// `land` is the land of all of these households together.
pub fn Lines.cell_for(self, households: Int, land: Land) -> Cell {
  require households > 0 and land >= 0
  claim (result is :few_small | :few_large) == (households < @many_households)
  claim (result is :few_small | :many_small) == (land < households * @large_plot.billionths())

  cell_where(
    are_many: households >= @many_households,
    are_large: land / households >= @large_plot.land(),
  )
}

table cell_where(are_many: Bool, are_large: Bool) -> Cell {
  false | false => :few_small
  false | true  => :few_large
  true  | false => :many_small
  true  | true  => :many_large
}

expect Lines {}.cell_for(4, 4_000 * square_meter - 1) == :few_small
expect Lines {}.cell_for(4, 4_000 * square_meter) == :few_large
expect Lines {}.cell_for(5, 5_000 * square_meter - 1) == :many_small
expect Lines {}.cell_for(5, 5_000 * square_meter) == :many_large
