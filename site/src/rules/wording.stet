// How figures are written. Carbon is rounded here, and nowhere before.
import ./carbon { Micrograms, micrograms_per_tonne }

pub fn with_commas(number: i128) -> Text {
  require number >= 0

  if number < 1000 { return "{number}" }
  "{with_commas(number / 1000)},{Int(number % 1000).zero_pad(3)}"
}

// The sign survives even if the digits round to zero, since it says which side of even this is on.
fn to_one_place(amount: i128, unit: Int) -> Text {
  tenths = (amount.abs() * 10 + unit / 2) / unit
  sign = if amount < 0 { "−" } else { "" }
  "{sign}{with_commas(tenths / 10)}.{tenths % 10}"
}

pub fn tonnes(carbon: Micrograms) -> Text { "{to_one_place(carbon, micrograms_per_tonne)} t" }

// As on any bill, a plus is a charge and a minus is a credit.
pub fn signed_tonnes(carbon: Micrograms) -> Text {
  if carbon > 0 { "+{tonnes(carbon)}" } else { tonnes(carbon) }
}

pub fn kilowatts(watts: Int) -> Text { "{to_one_place(watts, 1000)} kW" }

pub fn from_hundredths(hundredths: i128) -> Text {
  "{with_commas(hundredths / 100)}.{Int(hundredths % 100).zero_pad(2)}"
}

pub fn percent(part: Int, whole: Int) -> Text { "{(100 * part + whole / 2) / whole}%" }

expect from_hundredths(123_405) == "1,234.05"
expect percent(2, 3) == "67%"
expect tonnes(1_002_034_950_000_000_000) == "1,002,035.0 t"
expect signed_tonnes(-1_250_000_000_000) == "−1.3 t"
expect signed_tonnes(49_999_999_999) == "+0.0 t"
expect signed_tonnes(0) == "0.0 t"
