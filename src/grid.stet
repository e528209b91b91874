// A seat table under construction, and the moves that rearrange it.
//
// Its rows and columns, called lines, are the nodes of a graph: first the districts, and then the
// parties. An edge from a party to a district means that the party takes a seat there, and one from
// a district to a party that the party gives one up. So the moves along a path change the totals of
// only its two ends, and those around a cycle change none.
import graph { Graph }

pub type Grid {
  pub readonly district_count: Size,
  pub readonly party_count: Size,
  pub readonly votes: List<List<Int>>,     // by district, and then party
  pub readonly minimums: List<List<Int>>,  // the seats that are promised
  pub seats: List<List<Int>>,
}

pub data Move { from: Size, to: Size, district: Size, party: Size, is_gain: Bool }

// It starts with just the promised seats.
pub fn Grid.new(take votes: List<List<Int>>, take minimums: List<List<Int>>) -> Grid {
  require not votes.is_empty()

  (district_count, party_count) = (votes.size, votes[0].size)
  Grid { district_count, party_count, votes, minimums, seats: minimums }
}

pub fn Grid.line_count(self) -> Size { @district_count + @party_count }

pub fn Grid.is_district(self, line: Int) -> Bool { line < @district_count }

pub fn Grid.party_line(self, party: Int) -> Size { @district_count + party }

// The lines that share a cell with `line`, as the start and the end of a range.
pub fn Grid.crossing(self, line: Int) -> (Size, Size) {
  if @is_district(line) { (@district_count, @line_count()) } else { (0, @district_count) }
}

// The district and the party at which two lines cross.
pub fn Grid.cell(self, line: Size, other: Size) -> (Size, Size) {
  (min(line, other), max(line, other) - @district_count)
}

// Returns none if it would give a party a seat where it had no votes, or take one that it lacks or
// was promised.
pub fn Grid.move(self, from: Size, to: Size) -> Move? {
  (district, party) = @cell(from, to)
  is_gain = to == district
  is_possible = if is_gain {
    @votes[district][party] > 0
  } else {
    @seats[district][party] > @minimums[district][party]
  }

  if is_possible { Move { from, to, district, party, is_gain } } else { none }
}

pub fn Grid.graph_of_moves(self, is_allowed: fn(Move) -> Bool) -> Graph {
  Graph.filled_by(@line_count(), (edges, from) => {
    (start, end) = @crossing(from)
    for to in start..end {
      if @move(from, to) is some(move) and is_allowed(move) { edges.add(to) }
    }
  })
}

pub fn Grid.move_along(edit self, path: [Int]) {
  for step in 1..path.size {
    move = @move(path[step - 1], path[step]) else panic("a path is made of possible moves")
    @seats[move.district][move.party] += if move.is_gain { 1 } else { -1 }
  }
}
