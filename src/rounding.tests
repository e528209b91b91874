fn divided(votes: [Int], total: Int, first_minimum: Int = 0) -> (List<Int>, Text) {
  minimums = [first_minimum] + List.filled(votes.size - 1, 0)
  var seats = copy minimums
  divisor = fit_divisor(votes.map(n => Fraction(n)), minimums, edit seats, total)
  (seats, divisor.exact_text())
}

expect divided([53_000, 24_000, 23_000], 7) == ([3, 2, 2], "15200")
expect divided([10, 0], 2) == ([2, 0], "5")
expect divided([10, 20], 0) == ([0, 0], "200")
expect divided([100, 100], 3) == ([2, 1], "200/3")
expect divided([1, 100], 3, first_minimum: 2) == ([2, 1], "100")
expect divided([1, 100], 2, first_minimum: 2) == ([2, 0], "1000")

expect award(Fraction(3, 2), 2) == Award { seats: 2, tie: :won }
expect award(Fraction(3, 2), 1) == Award { seats: 1, tie: :lost }
expect award(Fraction(0), 0) == Award { seats: 0 }
expect award(Fraction(1, 2), 1, minimum: 1) == Award { seats: 1 }
expect award(Fraction(3, 2), 1, minimum: 1) == Award { seats: 1, tie: :lost }
expect award(Fraction(3, 2), 2, minimum: 1) == Award { seats: 2, tie: :won }

type Few = Int where 0 <= it <= 12

test "the divisor rounds to the total, from above or below" (
  others: [Few; 4],
  a: Few,
  b: Few,
  least: Few,
) {
  weights = [Fraction(7)] + others.map(n => Fraction(n))
  minimums = [each(0, Int(least))] + List.filled(others.size, 0)
  var seats = copy minimums
  for total in [minimums[0] + a, minimums[0] + b] {
    divisor = fit_divisor(weights, minimums, edit seats, total)
    expect seats.sum() == total
    for at, weight in weights {
      twice = weight.over(divisor).times(Fraction(2))
      expect twice.compare(Fraction(2 * seats[at] + 1)) <= 0
      expect seats[at] >= minimums[at]
      expect seats[at] == minimums[at]
        or twice.plus(Fraction(1)).compare(Fraction(2 * seats[at])) >= 0
    }
  }
}
