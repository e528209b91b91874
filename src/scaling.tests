import ./samples { grid_of }

// Returns the seats, once it has checked their totals and that the divisors round to them.
fn fitted(
  votes: List<List<Int>>,
  district_seats: [Int],
  party_seats: [Int],
  promised: [(Int, Int)] = [],
) -> List<List<Int>> {
  scaling = fit(grid_of(votes, promised), district_seats + party_seats)
  seats = scaling.grid.seats
  expect promised.all(((district, party)) => seats[district][party] >= 1)
  expect seats.map(row => row.sum()) == district_seats
  expect List.filled_by(party_seats.size, party => seats.sum(row => row[party])) == party_seats
  overdue = scaling.grid.graph_of_moves(move => scaling.slack(move).is_below(Fraction(1)))
  expect overdue.to_lists().all(moves => moves.is_empty())
  seats
}

test "a party that's second everywhere gets its seat where it came closest" {
  expect fitted([[60, 40], [55, 45], [70, 30]], [1, 1, 1], [2, 1]) == [[1, 0], [0, 1], [1, 0]]
}

test "a party gets its seat where it came next closest, if the closest is promised to another" {
  expect fitted([[60, 40], [55, 45], [70, 30]], [1, 1, 1], [2, 1], promised: [(1, 0)])
    == [[0, 1], [1, 0], [1, 0]]
}

test "equal votes everywhere, on which alternating stalls" {
  _ = fitted(List.filled(4, List.filled(4, 10)), [1, 1, 1, 1], [1, 1, 1, 1])
}

test "a seat is passed along a chain, against the voters of each district" {
  votes: List<List<Int>> = [[1, 1_000, 0, 0], [0, 1, 1_000, 0], [0, 0, 1, 1_000]]
  expect fitted(votes, [1, 1, 1], [1, 1, 1, 0]) == [[1, 0, 0, 0], [0, 1, 0, 0], [0, 0, 1, 0]]
}

type Cell = Int where 0 <= it <= 3

// The totals come from a table that exists, so they're placeable.
test "any totals that some table has are fitted" (cells: [[(Cell, u8); 4]; 4]) {
  known = cells.map(row => row.map(((seats, votes)) => if votes > 0 { Int(seats) } else { 0 }))
  promised = List.filled_by(each(0, 4), district => district).filter_map(district => {
    (district, try known[district].find_where(seats => seats > 0))
  })

  _ = fitted(
    cells.map(row => row.map(((_, votes)) => Int(votes))),
    known.map(row => row.sum()),
    List.filled_by(4, party => known.sum(row => row[party])),
    promised,
  )
}
