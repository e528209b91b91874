import ./samples { grid_of }

test "a seat makes way for a party that has nowhere else to go" {
  var placement = Placement(grid_of([[5, 5], [5, 0]]), [1, 1])
  expect placement.place(0) and placement.place(1)
  expect placement.grid.seats == [[0, 1], [1, 0]]
  expect placement.short_districts() == [false, false]
  expect not placement.place(0)
}

test "districts that share too few seats are short together" {
  var placement = Placement(grid_of([[5, 0], [5, 0], [5, 5]]), [1, 1, 1])
  expect placement.place(0) and placement.place(1) and not placement.place(1)
  expect placement.short_districts() == [true, true, false]
}

test "a promised seat makes way for nobody" {
  var placement = Placement(grid_of([[5, 5], [5, 0]], promised: [(0, 0)]), [1, 1])
  expect not placement.place(1) and placement.grid.seats == [[1, 0], [0, 0]]
  expect placement.short_districts() == [false, true]
}
