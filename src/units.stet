// The quantities that the files hold. People write kilograms, and the program counts milligrams.

pub type Kilograms = Decimal(6)

// In milligrams. The top of the range is 1,000 tonnes, which keeps products of weights in an i128.
pub type Weight = Int where 1 <= it <= 1_000_000_000_000

pub type PercentPoints = Decimal(9)
pub type Percent = PercentPoints where 0 <= it <= 100

// How much of a nutrient something holds, in whatever unit the nutritionist uses for that nutrient.
pub type Level = Decimal(6)

pub fn kilograms(milligrams: Int) -> Text {
  Kilograms.units(milligrams).text().without_trailing_zeros()
}

pub fn relative_error(actual: F64, ideal: F64) -> F64 { (actual - ideal).abs() / ideal }

// The margin keeps float noise from rejecting an error that is exactly at the limit.
pub fn is_within(error: F64, limit: Percent) -> Bool { error <= F64(limit) / 100.0 + 1e-14 }

expect kilograms(2_000_000) == "2" and kilograms(1_500) == "0.0015"
expect is_within(relative_error(21.0, 20.0), 5) and not is_within(relative_error(18.9, 20.0), 5)
