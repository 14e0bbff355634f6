// Exact arithmetic, so that a case's numbers are rounded only as they're printed.
import big { Integer }
import decimal

// It's in its lowest terms, so two are `==` if they're equal in value.
pub type Fraction { numerator: Integer, denominator: Integer }

// Without these, a few bytes such as 1e999999999 could use up all the memory. The second is enough
// for the noise that an exporter may write for 0, which goes down to 4.9406564584124654E-324.
const max_whole_digits = 100
const max_places = 400

const printed_places = 8

pub fn Fraction.of(whole: Int) -> Fraction {
  Fraction { numerator: Integer.from_int(whole), denominator: Integer.from_int(1) }
}

pub fn Fraction.of_decimal<D: Decimal>(value: D) -> Fraction {
  reduced(Integer.from_int(value.units), power_of_ten(D.places))
}

// Reads a number such as 12, -.5 or 1.205e2. It's none for anything else, or if it's out of range.
pub fn Fraction.read(text: Str) -> Fraction? {
  written = try decimal.split(text)
  (digits, exponent) = written.significant()
  if digits.is_empty() { return Fraction.of(0) }
  if digits.size + exponent > max_whole_digits or exponent < -max_places { return none }

  size = Integer.parse_decimal(digits) else panic("these are at most 500 digits")
  signed = if written.is_negative { size.neg() } else { size }
  reduced(signed.mul(power_of_ten(max(exponent, 0))), power_of_ten(max(-exponent, 0)))
}

fn power_of_ten(exponent: Size) -> Integer { Integer.from_int(10).pow(exponent) }

fn reduced(numerator: Integer, denominator: Integer) -> Fraction {
  common = numerator.magnitude.gcd(denominator.magnitude).to_integer()
  Fraction { numerator: divide(numerator, common), denominator: divide(denominator, common) }
}

// A tie goes away from 0.
fn divide(dividend: Integer, divisor: Integer) -> Integer {
  dividend.div_rounded(divisor, :half_up) else panic("a denominator isn't 0")
}

pub spec fn Fraction.is_zero(self) -> Bool { @numerator.magnitude.limbs.is_empty() }

pub fn Fraction.is_positive(self) -> Bool { @numerator.sign() > 0 }

pub fn Fraction.is_negative(self) -> Bool { @numerator.negative }

pub fn Fraction.exceeds(self, other: Fraction) -> Bool {
  @numerator.mul(other.denominator).compare(other.numerator.mul(@denominator)) > 0
}

pub fn Fraction.negated(self) -> Fraction {
  Fraction { numerator: @numerator.neg(), denominator: @denominator }
}

pub fn Fraction.plus(self, other: Fraction) -> Fraction {
  numerator = @numerator.mul(other.denominator).add(other.numerator.mul(@denominator))
  reduced(numerator, @denominator.mul(other.denominator))
}

pub fn Fraction.times(self, other: Fraction) -> Fraction {
  reduced(@numerator.mul(other.numerator), @denominator.mul(other.denominator))
}

pub fn Fraction.squared(self) -> Fraction { @times(self) }

pub fn Fraction.over(self, divisor: Fraction) -> Fraction {
  require divisor.is_positive()

  reduced(@numerator.mul(divisor.denominator), @denominator.mul(divisor.numerator))
}

// It's rounded to eight decimals, and has no trailing zeros, exponent or -0.
pub fn Fraction.rounded_text(self) -> Text {
  units = divide(@numerator.mul(power_of_ten(printed_places)), @denominator)
  digits = units.magnitude.decimal().pad_start(printed_places + 1, '0')
  point = digits.size - printed_places
  sign = if units.negative { "-" } else { "" }
  "{sign}{digits[..point]}.{digits[point..]}".without_trailing_zeros()
}

pub fn Fraction.prints_as_zero(self) -> Bool { @rounded_text() == "0" }
