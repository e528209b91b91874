expect Fraction(0).exact_text() == "0"
expect Fraction(7_000).exact_text() == "7000"
expect Fraction(50, 4).exact_text() == "12.5"
expect Fraction(1, 1_024).exact_text() == "0.0009765625"
expect Fraction(400, 6).exact_text() == "200/3"

expect round_number_between(Fraction(6_871), Fraction(7_304)).exact_text() == "7000"
expect round_number_between(Fraction(6_999), Fraction(7_304)).exact_text() == "7200"
expect round_number_between(Fraction(9, 10), Fraction(3, 2)).exact_text() == "1"
expect round_number_between(Fraction(1, 301), Fraction(1, 300)).exact_text() == "0.00333"
expect round_number_between(Fraction(2, 6), Fraction(1, 3)).exact_text() == "1/3"

type Positive = Int where 1 <= it <= 1_000_000
type Thousandths = Decimal(3)

test "arithmetic agrees with whole numbers" (a: Positive, b: Positive, c: Positive, d: Positive) {
  (x, y) = (Fraction(a, b), Fraction(c, d))
  expect x.compare(y) == (a * d - c * b).sign()
  expect x.plus(y).equals(Fraction(a * d + c * b, b * d))
  expect x.plus(y).minus(y).equals(x) and x.whole_part() == a / b
  expect x.times(y).over(y).reduced() == Fraction(a / a.gcd(b), b / a.gcd(b))
}

test "a round number is strictly inside its range" (a: Positive, b: Positive, width: Positive) {
  low = Fraction(a, b)
  high = low.plus(Fraction(1, width))
  chosen = round_number_between(low, high)
  expect low.is_below(chosen) and chosen.is_below(high)
  expect not chosen.exact_text().contains("/")
}

// The claim on `exact_text` would allow padding, or a fraction where a decimal would do.
test "a decimal is written with no more digits than it needs" (units: Positive) {
  expect Fraction(units, 1_000).exact_text()
    == Thousandths.units(units).text().without_trailing_zeros()
}
