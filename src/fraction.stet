// Exact fractions, so that a level that's right on a limit is never misjudged.
import big { Integer }

// The denominator is positive.
pub data Fraction { numerator: Integer, denominator: Integer }

pub fn Fraction.minus(self, other: Fraction) -> Fraction {
  Fraction {
    numerator: @numerator.mul(other.denominator).sub(other.numerator.mul(@denominator)),
    denominator: @denominator.mul(other.denominator),
  }
}

// Keeps this fraction's sign, whatever the whole's is. Returns none if the whole is 0.
pub fn Fraction.percent_of(self, whole: Fraction) -> Fraction? {
  if whole.numerator.is_zero() { return none }
  Fraction {
    numerator: @numerator.mul(whole.denominator).mul_int(100),
    denominator: @denominator.mul(whole.numerator.abs()),
  }
}

// Rounds to six decimal places.
pub fn Fraction.decimal(self, rounding: Round = :half_even) -> Text {
  millionths = @numerator.mul_int(1_000_000).div_rounded(@denominator, rounding)
    else panic("a denominator is positive")
  digits = millionths.abs().decimal().pad_start(7, '0')
  sign = if millionths.negative { "-" } else { "" }
  "{sign}{digits.first_bytes(digits.size - 6)}.{digits.last_bytes(6)}".without_trailing_zeros()
}
