// The Sainte-Laguë method: divide by a common divisor, and round to the nearest seat. Where
// seats have been promised, a rounding is never less than that minimum.
import ./fraction { Fraction, round_number_between }

// A quotient of exactly a half may be rounded either way. The tie is won if it's rounded up.
pub type Tie = won | lost

pub data Award { seats: Int, tie: Tie? = none }

// The quotient at which `seats` would become one more.
pub fn half_above(seats: Int) -> Fraction { Fraction(2 * seats + 1, 2) }

// The quotient at which `seats` would become one fewer.
pub fn half_below(seats: Int) -> Fraction { Fraction(2 * seats - 1, 2) }

// Describes `seats` as a rounding of `quotient`.
pub fn award(quotient: Fraction, seats: Int, minimum: Int = 0) -> Award {
  if quotient.equals(half_above(seats)) { return Award { seats, tie: :lost } }
  if seats > minimum and quotient.equals(half_below(seats)) { return Award { seats, tie: :won } }
  Award { seats }
}

// Moves as few seats as it takes to make them add up to `total`, and returns a divisor that rounds
// the weights to them. They have to start as such a rounding for some divisor, as the minimums are.
pub fn fit_divisor(
  weights: [Fraction],
  minimums: [Int],
  edit seats: [Int],
  total: Int,
) -> Fraction {
  require weights.size == seats.size, weights.any(weight => not weight.is_zero())
  require minimums.size == seats.size, total >= minimums.sum()

  for _ in seats.sum()..total { seats[next_to_gain(weights, seats).at] += 1 }
  for _ in total..seats.sum() {
    loser = next_to_lose(weights, minimums, seats) else panic("seats above the total are someone's")
    seats[loser.at] -= 1
  }

  low = next_to_gain(weights, seats).divisor

  // With no seats to lose, any larger divisor will do.
  high = next_to_lose(weights, minimums, seats)?.divisor else low.times(Fraction(10))
  round_number_between(low, high)
}

// Whose seats change first as the divisor moves, and the divisor at which they do.
data Turn { at: Size, divisor: Fraction }

fn next_to_gain(weights: [Fraction], seats: [Int]) -> Turn {
  var first = Turn { at: 0, divisor: Fraction(0) }
  for at, weight in weights {
    divisor = weight.over(half_above(seats[at]))
    if first.divisor.is_below(divisor) { first = Turn { at, divisor } }
  }

  first
}

fn next_to_lose(weights: [Fraction], minimums: [Int], seats: [Int]) -> Turn? {
  var first: Turn? = none
  for at, weight in weights {
    if seats[at] == minimums[at] { continue }
    divisor = weight.over(half_below(seats[at]))
    if first is some(earlier) and earlier.divisor.is_below(divisor) { continue }
    first = Turn { at, divisor }
  }

  first
}
