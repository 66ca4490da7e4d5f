// Land is recorded in the farmer's own unit, and counted in billionths of a square meter. Every
// area is a whole number of those, so nothing is rounded until it's shown.
pub type Land = i128

pub const square_meter: Land = 1_000_000_000

pub table Unit  | label: Str      | symbol: Str {
  hectares      | "Hectares"      | "ha"
  acres         | "Acres"         | "ac"
  square_meters | "Square meters" | "m²"
}

table Unit.square_millimeters(self) -> Int {
  :hectares      => 10_000_000_000
  :acres         => 4_046_856_422
  :square_meters => 1_000_000
}

pub type Thousandths = Decimal(3)
pub type Amount = Thousandths where 0 < it <= 100_000, "Enter an area above 0, and up to 100,000."

pub data Area { amount: Amount, unit: Unit = :hectares }

// The area in billionths of a square meter, for claims. An acre is 4,046.856422 m² to six places.
pub spec fn Area.billionths(self) -> Int {
  match @unit {
    :hectares => @amount.units * 1_000_000 * 10_000
    :acres => @amount.units * 4_046_856_422
    :square_meters => @amount.units * 1_000_000
  }
}

pub fn Area.land(self) -> Land {
  claim result == @billionths()

  i128(@amount.units) * @unit.square_millimeters()
}

// The area as it was recorded.
pub fn Area.label(self) -> Text { "{thousandths_text(@amount.units)} {@unit.symbol}" }

// This is only for showing. It rounds down, but a few plants by the door are still shown as one.
pub fn whole_square_meters(land: Land) -> Int {
  if 0 < land < square_meter { 1 } else { Int(land / square_meter) }
}

// Land that has been counted, in whichever unit is easier to picture.
pub fn land_text(land: Land) -> Text {
  square_meters = whole_square_meters(land)
  if square_meters < 10_000 { return "{square_meters.with_commas()} m²" }
  "{thousandths_text(square_meters / 10)} ha"
}

fn thousandths_text(thousandths: Int) -> Text {
  var fraction = (thousandths % 1_000).zero_pad(3)
  while fraction.ends_with("0") { fraction.truncate(fraction.size - 1) }
  whole = (thousandths / 1_000).with_commas()
  if fraction.is_empty() { whole } else { "{whole}.{fraction}" }
}

expect Area { amount: 0.25 }.land() == 2_500 * square_meter
expect Area { amount: 1, unit: :acres }.land() == 4_046_856_422_000
expect Area { amount: 0.2, unit: :square_meters }.land() == square_meter / 5
expect Area { amount: 100_000 }.land() == 1_000_000_000 * square_meter
expect Area { amount: 1.05, unit: :acres }.label() == "1.05 ac"
expect [0, 1, 2 * square_meter - 1].map(land_text) == ["0 m²", "1 m²", "1 m²"]

expect [9_999, 10_000, 12_509].map(it => land_text(it * square_meter))
  == ["9,999 m²", "1 ha", "1.25 ha"]
