fn divided(votes: [Int], total: Int) -> (List<Int>, Text) {
  var seats = List.filled(votes.size, 0)
  divisor = fit_divisor(votes.map(n => Fraction(n)), edit seats, total)
  (seats, divisor.exact_text())
}

expect divided([53_000, 24_000, 23_000], 7) == ([3, 2, 2], "15200")
expect divided([10, 0], 2) == ([2, 0], "5")
expect divided([10, 20], 0) == ([0, 0], "200")
expect divided([100, 100], 3) == ([2, 1], "200/3")

expect award(Fraction(3, 2), 2) == Award { seats: 2, tie: :won }
expect award(Fraction(3, 2), 1) == Award { seats: 1, tie: :lost }
expect award(Fraction(0), 0) == Award { seats: 0 }

type Few = Int where 0 <= it <= 12

test "the divisor rounds to the total, from above or below" (others: [Few; 4], a: Few, b: Few) {
  weights = [Fraction(7)] + others.map(n => Fraction(n))
  var seats = List.filled(weights.size, 0)
  for total in [a, b] {
    divisor = fit_divisor(weights, edit seats, total)
    expect seats.sum() == total
    for at, weight in weights {
      twice = weight.over(divisor).times(Fraction(2))
      expect twice.compare(Fraction(2 * seats[at] + 1)) <= 0
      expect twice.plus(Fraction(1)).compare(Fraction(2 * seats[at])) >= 0
    }
  }
}
