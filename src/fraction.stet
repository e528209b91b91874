// Exact fractions of any size. A tie is a quotient of exactly a half, which floats would miss or
// invent, and a chain of ties can need more digits than any fixed size has.
import big { Nat }

// Arithmetic doesn't reduce its result, since most results are only compared. So use `compare`
// and not `==`, and call `reduced` on a fraction that will be built on.
pub data Fraction { top: Nat, bottom: Nat } where not bottom.is_zero()

pub fn Fraction.new(top: Int, bottom: Int = 1) -> Fraction {
  require top >= 0, bottom > 0

  Fraction { top: Nat.from_u64(u64(top)), bottom: Nat.from_u64(u64(bottom)) }
}

pub fn Fraction.is_zero(self) -> Bool { @top.is_zero() }

pub fn Fraction.plus(self, other: Fraction) -> Fraction {
  Fraction {
    top: @top.mul(other.bottom).add(other.top.mul(@bottom)),
    bottom: @bottom.mul(other.bottom),
  }
}

pub fn Fraction.times(self, other: Fraction) -> Fraction {
  Fraction { top: @top.mul(other.top), bottom: @bottom.mul(other.bottom) }
}

pub fn Fraction.over(self, other: Fraction) -> Fraction {
  require not other.is_zero()

  Fraction { top: @top.mul(other.bottom), bottom: @bottom.mul(other.top) }
}

// Returns -1, 0 or 1, as this is less than, equal to or greater than `other`.
pub fn Fraction.compare(self, other: Fraction) -> Int {
  @top.mul(other.bottom).compare(other.top.mul(@bottom))
}

pub fn Fraction.is_below(self, other: Fraction) -> Bool { @compare(other) < 0 }

pub fn Fraction.equals(self, other: Fraction) -> Bool { @compare(other) == 0 }

pub fn Fraction.reduced(self) -> Fraction {
  common = @top.gcd(@bottom)
  Fraction { top: divide(@top, common), bottom: divide(@bottom, common) }
}

fn divide(number: Nat, by: Nat) -> Nat {
  (number.div_rem(by) else panic("a denominator or its factor is never 0")).quotient
}

// The exact value, as a decimal such as "12.5" if it has one, and otherwise as in "200/3".
pub fn Fraction.exact_text(self) -> Text {
  Fraction { top, bottom } = @reduced()

  // A denominator has fewer twos and fives than bits, so any decimal ends within this many places.
  places = bottom.bit_length()
  scaled = top.mul(Nat.from_u64(10).pow(places))
  digits = divide(scaled, bottom)
  if digits.mul(bottom) != scaled { return "{top}/{bottom}" }

  padded = digits.decimal().pad_start(places + 1, '0')
  var text = "{padded[..padded.size - places]}.{padded[padded.size - places..]}"
  while text.ends_with("0") { _ = text.pop() }
  text.trim_suffix(".")
}

// A decimal that's easy to divide by, from low to high. It has as few digits as any in the middle
// three quarters of that range, so that a calculator's rounding is unlikely to take it outside.
pub fn round_number_between(low: Fraction, high: Fraction) -> Fraction {
  require not high.is_below(low)

  if low.equals(high) { return low.reduced() }
  (from, to) = (eighths_along(low, high, 1), eighths_along(low, high, 7))
  middle = eighths_along(low, high, 4)

  ten = Fraction(10)
  var step = Fraction(1)
  while step.is_below(to) { step = step.times(ten) }
  loop {
    nearest = middle.rounded_to(step)
    if not nearest.is_below(from) and not to.is_below(nearest) { return nearest.reduced() }
    step = step.over(ten)
  }
}

fn eighths_along(low: Fraction, high: Fraction, eighths: Int) -> Fraction {
  low.times(Fraction(8 - eighths, 8)).plus(high.times(Fraction(eighths, 8)))
}

fn Fraction.rounded_to(self, step: Fraction) -> Fraction {
  steps = @over(step).plus(Fraction(1, 2))
  Fraction { top: divide(steps.top, steps.bottom).mul(step.top), bottom: step.bottom }
}
