// Exact fractions of any size. A tie is a quotient of exactly a half, which floats would miss or
// invent, and a chain of ties can need more digits than any fixed size has.
import big { Nat, NatDivision }
import ./numerals {
  is_digits, leading_zeros_add_nothing, read_number, reads_in_two_parts, spells, spells_equal_value,
}

// Arithmetic doesn't reduce its result, since most results are only compared. So use `compare`
// and not `==`, and call `reduced` on a fraction that will be built on.
pub data Fraction { top: Nat, bottom: Nat } where not bottom.is_zero()

pub fn Fraction.new(top: Int, bottom: Int = 1) -> Fraction {
  require top >= 0, bottom > 0

  Fraction { top: Nat.from_u64(u64(top)), bottom: Nat.from_u64(u64(bottom)) }
}

pub fn Fraction.is_zero(self) -> Bool { @top.is_zero() }

pub fn Fraction.plus(self, other: Fraction) -> Fraction {
  Fraction {
    top: @top.mul(other.bottom).add(other.top.mul(@bottom)),
    bottom: @bottom.mul(other.bottom),
  }
}

pub fn Fraction.minus(self, other: Fraction) -> Fraction {
  Fraction {
    top: @top.mul(other.bottom).checked_sub(other.top.mul(@bottom))
      else panic("a fraction is never negative"),
    bottom: @bottom.mul(other.bottom),
  }
}

pub fn Fraction.times(self, other: Fraction) -> Fraction {
  Fraction { top: @top.mul(other.top), bottom: @bottom.mul(other.bottom) }
}

pub fn Fraction.over(self, other: Fraction) -> Fraction {
  require not other.is_zero()

  Fraction { top: @top.mul(other.bottom), bottom: @bottom.mul(other.top) }
}

// Returns none if it's too large for an Int.
pub fn Fraction.whole_part(self) -> Int? { divide(@top, @bottom).quotient.to_integer().to_int() }

// Returns -1, 0 or 1, as this is less than, equal to or greater than `other`.
pub fn Fraction.compare(self, other: Fraction) -> Int {
  @top.mul(other.bottom).compare(other.top.mul(@bottom))
}

pub fn Fraction.is_below(self, other: Fraction) -> Bool { @compare(other) < 0 }

pub fn Fraction.equals(self, other: Fraction) -> Bool { @compare(other) == 0 }

pub fn Fraction.reduced(self) -> Fraction {
  claim result.top.value() * @bottom.value() == @top.value() * result.bottom.value()

  // The library's gcd isn't proved, so this makes sure that it divides both.
  common = @top.gcd(@bottom)
  Fraction {
    top: divide_exactly(@top, common) else panic("a gcd is a factor"),
    bottom: divide_exactly(@bottom, common) else panic("a gcd is a factor"),
  }
}

fn divide(number: Nat, by: Nat) -> NatDivision {
  number.div_rem(by) else panic("a denominator or its factor is never 0")
}

fn divide_exactly(number: Nat, by: Nat) -> Nat? {
  claim if result is some(quotient) { quotient.value() * by.value() == number.value() }

  NatDivision { quotient, remainder } = divide(number, by)
  if remainder.is_zero() { quotient } else { none }
}

// The exact value, as a decimal such as "12.5" if it has one, and otherwise as in "200/3".
pub fn Fraction.exact_text(self) -> Text {
  claim spells(result, @top.value(), @bottom.value())

  Fraction { top, bottom } = @reduced()

  // A denominator has fewer twos and fives than bits, so any decimal ends within this many places.
  places = bottom.bit_length()
  scaled = top.mul(Nat.from_u64(10).pow(places))
  if divide_exactly(scaled, bottom) is some(units) {
    text = decimal_text(units, places)
    proof spells_equal_value(
      text,
      units.value(),
      big.power(10, places),
      top.value(),
      bottom.value(),
    )
    return text
  }

  ratio_text(top, bottom)
}

fn ratio_text(top: Nat, bottom: Nat) -> Text {
  claim read_number(result) is some(number)
    and number.top == top.value()
    and number.bottom == bottom.value()

  "{top.decimal()}/{bottom.decimal()}"
}

// Writes units / 10^most_places, with no zeros at the end of its fraction.
fn decimal_text(units: Nat, most_places: Size) -> Text {
  claim spells(result, units.value(), big.power(10, most_places))

  var digits = units.decimal().pad_start(most_places + 1, '0'), places = most_places
  proof leading_zeros_add_nothing(
    most_places + 1 - decimal(units.value()).char_count(),
    decimal(units.value()),
  )
  while places > 0 and digits.ends_with("0") {
    invariant value_of_digits(digits, 10) * big.power(10, most_places)
      == units.value() * big.power(10, places)

    digits.truncate(digits.size - 1)
    places -= 1
  }

  if places == 0 { return digits }
  (whole, fraction) = (digits[..digits.size - places], digits[digits.size - places..])
  proof reads_in_two_parts(whole, fraction)
  prove whole.bytes + fraction.bytes == digits.bytes
  "{whole}.{fraction}"
}

// A decimal that's easy to divide by, from low to high. It has as few digits as any in the middle
// three quarters of that range, so that a calculator's rounding is unlikely to take it outside.
pub fn round_number_between(low: Fraction, high: Fraction) -> Fraction {
  require not high.is_below(low)

  if low.equals(high) { return low.reduced() }
  (from, to) = (eighths_along(low, high, 1), eighths_along(low, high, 7))
  middle = eighths_along(low, high, 4)

  ten = Fraction(10)
  var step = Fraction(1)
  while step.is_below(to) { step = step.times(ten) }
  loop {
    nearest = middle.rounded_to(step)
    if not nearest.is_below(from) and not to.is_below(nearest) { return nearest.reduced() }
    step = step.over(ten)
  }
}

fn eighths_along(low: Fraction, high: Fraction, eighths: Int) -> Fraction {
  low.times(Fraction(8 - eighths, 8)).plus(high.times(Fraction(eighths, 8)))
}

fn Fraction.rounded_to(self, step: Fraction) -> Fraction {
  steps = @over(step).plus(Fraction(1, 2))
  Fraction { top: divide(steps.top, steps.bottom).quotient.mul(step.top), bottom: step.bottom }
}
