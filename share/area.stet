// Land is recorded in the farmer's own unit, and counted in whole square meters.
pub table Unit  | label: Str      | symbol: Str {
  hectares      | "Hectares"      | "ha"
  acres         | "Acres"         | "ac"
  square_meters | "Square meters" | "m²"
}

table Unit.square_millimeters(self) -> Int {
  :hectares      => 10_000_000_000
  :acres         => 4_046_856_422
  :square_meters => 1_000_000
}

pub type Thousandths = Decimal(3)
pub type Amount = Thousandths where 0 < it <= 100_000, "Enter an area above 0, and up to 100,000."

pub data Area { amount: Amount, unit: Unit = :hectares }

// The area in billionths of a square meter, for claims. An acre is 4,046.856422 m² to six places.
pub spec fn Area.billionths(self) -> Int {
  match @unit {
    :hectares => @amount.units * 1_000_000 * 10_000
    :acres => @amount.units * 4_046_856_422
    :square_meters => @amount.units * 1_000_000
  }
}

// This rounds to the nearest square meter, but a few plants by the door still count as one.
pub fn Area.square_meters(self) -> Int {
  claim 1 <= result <= 1_000_000_000

  // A half is rounded up, and only the least area of one can be more than a half too large.
  spec excess = result * 1_000_000_000 - @billionths()
  claim -500_000_000 < excess and (excess <= 500_000_000 or result == 1)

  max(1, (@amount.units * @unit.square_millimeters() + 500_000_000) / 1_000_000_000)
}

// The area as it was recorded.
pub fn Area.label(self) -> Text { "{thousandths_text(@amount.units)} {@unit.symbol}" }

// An area that has been counted, in whichever unit is easier to picture.
pub fn land_text(square_meters: Int) -> Text {
  if square_meters < 10_000 { return "{square_meters.with_commas()} m²" }
  "{thousandths_text(square_meters / 10)} ha"
}

fn thousandths_text(thousandths: Int) -> Text {
  var fraction = (thousandths % 1_000).zero_pad(3)
  while fraction.ends_with("0") { fraction.truncate(fraction.size - 1) }
  whole = (thousandths / 1_000).with_commas()
  if fraction.is_empty() { whole } else { "{whole}.{fraction}" }
}

expect Area { amount: 0.25 }.square_meters() == 2_500
expect Area { amount: 1, unit: :acres }.square_meters() == 4_047
expect Area { amount: 0.2, unit: :square_meters }.square_meters() == 1
expect Area { amount: 100_000 }.square_meters() == 1_000_000_000
expect Area { amount: 1.05, unit: :acres }.label() == "1.05 ac"
expect [9_999, 10_000, 12_509].map(land_text) == ["9,999 m²", "1 ha", "1.25 ha"]
