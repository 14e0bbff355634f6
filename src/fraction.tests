fn number(text: Str) -> Fraction { Fraction.read(text) else panic("{text} is a number") }

fn printed(text: Str) -> Text? { Fraction.read(text)?.rounded_text() }

test printed {
  "120.50"               => "120.5"
  "+1.205E2"             => "120.5"
  "-.5"                  => "-0.5"
  "5."                   => "5"
  "1e3"                  => "1000"
  "2e-8"                 => "0.00000002"
  "0.999999996"          => "1"
  "0.000000005"          => "0.00000001"
  "-0.000000025"         => "-0.00000003"
  "-0.0000000049999999"  => "0"
  "-0"                   => "0"
  "1234567890123.000001" => "1234567890123.000001"
}

test "only a decimal number is read" {
  text = each("", ".", "-", "e5", "1e", "1,5", "1 000", "1_000", "0x10", "NaN", "INF", "5 MW")
  expect Fraction.read(text) is none
}

test "a number is below 1e100 in size, and has no digit past the 400th place" {
  sign = each("", "-")
  expect printed(sign + "9".repeat(100)) == sign + "9".repeat(100)
  expect printed("{sign}{"9".repeat(100)}.{"9".repeat(400)}") == "{sign}1{"0".repeat(100)}"
  expect printed("{sign}1e-400") == "0" and printed("{sign}1.{"0".repeat(9000)}") == "{sign}1"
  expect printed("{sign}0e99999999999999999999") == "0"
  for text in ["1e100", "1e-401", "1.5e-400", "1e99999999999999999999", "1e-99999999999999999999"] {
    expect Fraction.read(sign + text) is none
  }
}

test "numbers are equal only if their values are" {
  expect number("120.50") == number("1.205e2") and number("-0.0") == number("0e7")
  expect number("0.1") != number("0.10000000000000000001")
}

test "nothing is rounded before it's printed" {
  expect number("0.1").plus(number("0.2")) == number("0.3")
  expect number("1e30").plus(number("1e-8")).plus(number("-1e30")).rounded_text() == "0.00000001"
  expect number("1").over(number("3")).times(number("3e20")) == number("1e20")
}

type Thousandths = Decimal(3)

test "arithmetic agrees with that of whole numbers" (left: i16, right: i16) {
  (a, b) = (Int(left), Int(right))
  (x, y) = (number("{a}e-3"), Fraction.of_decimal(Thousandths.units(b)))
  expect x.plus(y.negated()) == number("{a - b}e-3") and x.times(y) == number("{a * b}e-6")
  expect x.exceeds(y) == (a > b) and y.is_positive() == (b > 0)
  if b > 0 {
    quotient = Int(i128(a) * 200_000_000 + a.sign() * b) / (2 * b)
    expect x.over(y).rounded_text() == decimal.text(quotient, 8).without_trailing_zeros()
  }
}
