import ./samples { grid_of }
import ./scaling { fit }

fn finished(take votes: List<List<Int>>, totals: [Int], promised: [(Int, Int)] = []) -> Scaling {
  var scaling = fit(grid_of(votes, promised), totals)
  round_off_divisors(edit scaling)
  settle_ties(edit scaling)
  scaling
}

fn tie_count(scaling: Scaling) -> Int {
  awards(scaling).sum(row => row.count(entry => entry.tie is not none))
}

fn divisor_texts(scaling: Scaling) -> List<Text> { scaling.divisors.map(it => it.exact_text()) }

test "a half that only comes from the fitting isn't a tie" {
  scaling = finished([[1, 1_000, 0, 0], [0, 1, 1_000, 0], [0, 0, 1, 1_000]], [1, 1, 1, 1, 1, 1, 0])
  expect tie_count(scaling) == 0
  expect divisor_texts(scaling).all(text => not text.contains("/"))
}

test "a true tie goes to the first district's first party, with exact divisors" {
  scaling = finished([[100, 100], [100, 100]], [3, 3, 3, 3])
  expect scaling.grid.seats == [[2, 1], [1, 2]] and tie_count(scaling) == 4
  expect divisor_texts(scaling) == ["200/3", "200/3", "1", "1"]
}

test "a single vote decides what would be a tie" {
  scaling = finished([[999_999_999, 1_000_000_000], [1_000_000_000, 1_000_000_000]], [1, 1, 1, 1])
  expect scaling.grid.seats == [[0, 1], [1, 0]] and tie_count(scaling) == 0
}

test "equal votes everywhere fill the table in the order of the lists" {
  scaling = finished(List.filled(3, List.filled(3, 7)), [1, 2, 1, 1, 2, 1])
  expect scaling.grid.seats == [[1, 0, 0], [0, 1, 1], [0, 1, 0]]
}

test "an exact half is no tie if the other table would break a promise" {
  scaling = finished([[100, 100], [100, 100]], [1, 1, 1, 1], promised: [(0, 1)])
  expect scaling.grid.seats == [[0, 1], [1, 0]] and tie_count(scaling) == 0
}
