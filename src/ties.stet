// Finishes a fitted table: finds its true ties, settles them, and makes its divisors easy to use.
//
// Fitting leaves many quotients at exactly a half. One is a true tie only if it's on a cycle of
// them, since the moves around that cycle then give another table with the same totals.
import ./fraction { Fraction, round_number_between }
import ./grid { Grid }
import ./margins
import ./rounding { Award, Tie, award }
import ./scaling { Scaling }

// The first sweep makes the divisors round, and the rest shorten them.
const sweeps = 3

// Afterward an entry is a tie just if another table fits with that entry changed.
pub fn round_off_divisors(edit scaling: Scaling) {
  halves = scaling.grid.graph_of_moves(move => scaling.slack(move).equals(Fraction(1)))
  groups = halves.strongly_connected_components()
  least_slack = margins.spread(edit scaling, groups)
  for _ in 0..sweeps {
    for group in groups.to_lists() { round_off_group(edit scaling, group, least_slack) }
  }
}

// Lines that are joined by true ties have to be pressed together, so only one of them is sure to
// get a round divisor. That's a party, unless the group is a single district.
fn round_off_group(edit scaling: Scaling, group: [Int], least_slack: Fraction) {
  leader = group.max() else panic("a component has a member")
  is_district = scaling.grid.is_district(leader)
  current = copy scaling.divisors[leader]

  var chosen = Fraction(1)
  if free_factors(scaling, group, least_slack) is some((least, most)) {
    (one_end, other_end) = (scaling.pressed(leader, least), scaling.pressed(leader, most))
    (low, high) = if is_district { (one_end, other_end) } else { (other_end, one_end) }
    if not (low.is_below(chosen) and chosen.is_below(high)) {
      chosen = round_number_between(low, high)
    }
  }

  factor = if is_district { chosen.over(current) } else { current.over(chosen) }
  for line in group { scaling.press(line, factor) }
}

// A range of factors by which the group can be pressed and leave `least_slack` in every move to or
// from it, or none if any factor will do.
fn free_factors(scaling: Scaling, group: [Int], least_slack: Fraction) -> (Fraction, Fraction)? {
  members = Set.of(group)
  var outward: Fraction? = none, inward: Fraction? = none
  for line in group {
    (start, end) = scaling.grid.crossing(line)
    for other in start..end {
      if members.has(other) { continue }
      if scaling.grid.move(line, other) is some(move) { lower(edit outward, scaling.slack(move)) }
      if scaling.grid.move(other, line) is some(move) { lower(edit inward, scaling.slack(move)) }
    }
  }

  match (
    inward.map(slack => least_slack.over(slack)),
    outward.map(slack => slack.over(least_slack)),
  ) {
    (some(least), some(most)) => (least, most)
    (some(least), none) => (least, least.times(Fraction(10)))
    (none, some(most)) => (most.over(Fraction(10)), most)
    (none, none) => none
  }
}

fn lower(edit least: Fraction?, take value: Fraction) {
  if least is some(known) and known.is_below(value) { return }
  least = value
}

// Of all the tables that fit, picks the one that favors the first district's first party, then its
// second, and so on. So the result doesn't depend on how the fitting happened to go.
pub fn settle_ties(edit scaling: Scaling) {
  var unsettled = awards(scaling).map(row => row.map(entry => entry.tie))
  for district in 0..scaling.grid.district_count {
    for party in 0..scaling.grid.party_count {
      tie = unsettled[district][party].take()
      if tie is some(:lost) and unsettled[district].has(some(:won)) {
        win_if_possible(edit scaling.grid, edit unsettled, district, party)
      }
    }
  }
}

// Gives the party one more seat in the district, if unsettled ties can make up for it.
fn win_if_possible(edit grid: Grid, edit unsettled: [List<Tie?>], district: Size, party: Size) {
  party_line = grid.party_line(party)
  moves = grid.graph_of_moves(move => {
    unsettled[move.district][move.party] == some(if move.is_gain { Tie.lost } else { Tie.won })
  })

  path = moves.shortest_path(district, line => line == party_line) else return
  grid.move_along([party_line] + path)
  for step in 1..path.size {
    (row, column) = grid.cell(path[step - 1], path[step])
    unsettled[row][column] = if grid.is_district(path[step]) { :won } else { :lost }
  }
}

pub fn awards(scaling: Scaling) -> List<List<Award>> {
  List.filled_by(scaling.grid.district_count, district => {
    List.filled_by(scaling.grid.party_count, party => {
      award(
        scaling.quotient(district, party),
        scaling.grid.seats[district][party],
        scaling.grid.minimums[district][party],
      )
    })
  })
}
