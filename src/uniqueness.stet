// Every tie is declared: whatever its divisors, another right outcome differs only where one is.
import ./count { Table }
import ./criteria { is_entitlement, is_reproducible, promised, rounds_to, totals_fit }
import ./entitlement { Entitlement }
import ./fraction { Fraction }
import ./poll { Poll }
import ./rounding { Award }

pub proof fn only_a_tie_moves_a_partys_seat(
  poll: Poll,
  found: Entitlement,
  other: Entitlement,
  party: Size,
) {
  require is_entitlement(poll, found), is_entitlement(poll, other)
  require party < poll.election.parties.size
  claim if other.awards[party].seats > found.awards[party].seats {
    found.awards[party].tie is some(:lost)
  }

  claim if other.awards[party].seats < found.awards[party].seats {
    found.awards[party].tie is some(:won)
  }

  spec (ours, theirs) = (found.divisor, other.divisor)
  spec excess = ours.top.value() * theirs.bottom.value() - theirs.top.value() * ours.bottom.value()

  // With a smaller divisor no party has fewer seats, and the total is the same, so none has more.
  if excess > 0 { none_is_larger(found.awards, other.awards) }
  if excess < 0 { none_is_larger(other.awards, found.awards) }
}

proof fn none_is_larger(low: [Award], high: [Award]) {
  require low.size == high.size, every at in 0..low.size { low[at].seats <= high[at].seats }
  claim low.sum(award => award.seats) <= high.sum(award => award.seats)
  claim if low.sum(award => award.seats) == high.sum(award => award.seats) {
    every at in 0..low.size { low[at].seats == high[at].seats }
  }

  if low.size > 0 { none_is_larger(low[..low.size - 1], high[..high.size - 1]) }
}

// How two roundings of the same votes compare, where `excess` has the sign of the first's divisor
// less the second's.
spec fn compares(excess: Int, first: Award, second: Award) -> Bool {
  (second.seats <= first.seats or excess > 0 or (excess == 0 and first.tie is some(:lost)))
    and (second.seats >= first.seats or excess < 0 or (excess == 0 and first.tie is some(:won)))
}

proof fn two_roundings(
  votes: Int,
  minimum: Int,
  top: Int,
  bottom: Int,
  first: Award,
  other_top: Int,
  other_bottom: Int,
  second: Award,
) {
  require rounds_to(votes, top, bottom, minimum, first),
    rounds_to(votes, other_top, other_bottom, minimum, second)
  claim compares(top * other_bottom - other_top * bottom, first, second)
}

pub proof fn only_a_tie_moves_an_entry(
  poll: Poll,
  found: Entitlement,
  seats: Table,
  other: Table,
  district: Size,
  party: Size,
) {
  require totals_fit(poll, found.awards, seats.awards), is_reproducible(poll, found, seats)
  require totals_fit(poll, found.awards, other.awards), is_reproducible(poll, found, other)
  require district < poll.election.districts.size, party < poll.election.parties.size
  claim if other.awards[district][party].seats > seats.awards[district][party].seats {
    seats.awards[district][party].tie is some(:lost)
  }

  claim if other.awards[district][party].seats < seats.awards[district][party].seats {
    seats.awards[district][party].tie is some(:won)
  }

  entries_compare(poll, found, seats, other, district, party)
  if excess(seats, other, district, party) > 0 {
    smaller_divisors_gain_nothing(poll, found, seats, other, district, party)
  }

  if excess(other, seats, district, party) > 0 {
    smaller_divisors_gain_nothing(poll, found, other, seats, district, party)
  }
}

// One line's divisor in the first table, over its divisor in the second.
spec data Ratio { top: Int, bottom: Int }

spec fn ratio(first: [Fraction], second: [Fraction], at: Int) -> Ratio {
  ours = first.get(at) else return Ratio { top: 1, bottom: 1 }
  theirs = second.get(at) else return Ratio { top: 1, bottom: 1 }
  Ratio {
    top: ours.top.value() * theirs.bottom.value(),
    bottom: theirs.top.value() * ours.bottom.value(),
  }
}

spec fn district_ratio(first: Table, second: Table, district: Int) -> Ratio {
  ratio(first.district_divisors, second.district_divisors, district)
}

spec fn party_ratio(first: Table, second: Table, party: Int) -> Ratio {
  ratio(first.party_divisors, second.party_divisors, party)
}

spec fn product_above_one(a: Ratio, b: Ratio) -> Int { a.top * b.top - a.bottom * b.bottom }

spec fn is_at_least(a: Ratio, b: Ratio) -> Bool { a.top * b.bottom >= b.top * a.bottom }

spec fn is_positive(a: Ratio) -> Bool { a.top > 0 and a.bottom > 0 }

// This has the sign of an entry's divisor in the first table, less its divisor in the second.
spec fn excess(first: Table, second: Table, district: Int, party: Int) -> Int {
  product_above_one(district_ratio(first, second, district), party_ratio(first, second, party))
}

spec fn gain(first: Table, second: Table, district: Int, party: Int) -> Int {
  seats_at(second.awards, district, party) - seats_at(first.awards, district, party)
}

pub spec fn seats_at(awards: [List<Award>], district: Int, party: Int) -> Int {
  awards.get(district)?.get(party)?.seats else 0
}

proof fn entries_compare(
  poll: Poll,
  found: Entitlement,
  first: Table,
  second: Table,
  district: Int,
  party: Int,
) {
  require is_reproducible(poll, found, first), is_reproducible(poll, found, second)
  require 0 <= district < poll.election.districts.size, 0 <= party < poll.election.parties.size
  claim compares(
    excess(first, second, district, party),
    first.awards[district][party],
    second.awards[district][party],
  )
  claim is_positive(district_ratio(first, second, district))
    and is_positive(party_ratio(first, second, party))

  spec votes = if found.qualifies[party] { poll.votes[district][party] } else { 0 }
  spec (a, b) = (first.district_divisors[district], first.party_divisors[party])
  spec (c, d) = (second.district_divisors[district], second.party_divisors[party])
  two_roundings(
    votes,
    promised(poll, district, party),
    a.top.value() * b.top.value(),
    a.bottom.value() * b.bottom.value(),
    first.awards[district][party],
    c.top.value() * d.top.value(),
    c.bottom.value() * d.bottom.value(),
    second.awards[district][party],
  )
}

proof fn products_keep_order(a: Ratio, b: Ratio, by: Ratio) {
  require is_positive(a), is_positive(b), is_positive(by)
  claim if is_at_least(a, b) and product_above_one(b, by) > 0 { product_above_one(a, by) > 0 }
  claim if not is_at_least(a, b) and product_above_one(b, by) <= 0 { product_above_one(a, by) < 0 }

  if is_at_least(a, b) and product_above_one(b, by) > 0 {
    prove a.top * b.bottom * by.top >= b.top * a.bottom * by.top
  }

  if not is_at_least(a, b) and product_above_one(b, by) <= 0 {
    prove a.top * b.bottom * by.top < b.top * a.bottom * by.top
  }
}

// Take the districts whose divisors shrank at least as much as this one's, and the parties whose
// entries in this district have smaller divisors. No entry in both loses, and none in neither
// gains.
proof fn smaller_divisors_gain_nothing(
  poll: Poll,
  found: Entitlement,
  first: Table,
  second: Table,
  district: Int,
  party: Int,
) {
  require totals_fit(poll, found.awards, first.awards), is_reproducible(poll, found, first)
  require totals_fit(poll, found.awards, second.awards), is_reproducible(poll, found, second)
  require 0 <= district < poll.election.districts.size, 0 <= party < poll.election.parties.size
  require excess(first, second, district, party) > 0
  claim gain(first, second, district, party) == 0

  spec rows = range_list(0, poll.election.districts.size)
  spec columns = range_list(0, poll.election.parties.size)
  spec ours = district_ratio(first, second, district)
  prove every row in rows {
    every column in columns {
      if is_at_least(district_ratio(first, second, row), ours) {
        excess(first, second, district, column) <= 0 or gain(first, second, row, column) >= 0
      } else {
        excess(first, second, district, column) > 0 or gain(first, second, row, column) <= 0
      }
    }
  } by {
    entries_compare(poll, found, first, second, row, column)
    entries_compare(poll, found, first, second, district, column)
    products_keep_order(
      district_ratio(first, second, row),
      ours,
      party_ratio(first, second, column),
    )
  }

  gains_cancel(poll, found.awards, first, second)
  prove rows[district] == district and columns[party] == party
  block_is_unchanged(
    rows,
    columns,
    (row, column) => gain(first, second, row, column),
    row => is_at_least(district_ratio(first, second, row), ours),
    column => excess(first, second, district, column) > 0,
    district,
    party,
  )
}

proof fn gains_cancel(poll: Poll, entitled: [Award], first: Table, second: Table) {
  require totals_fit(poll, entitled, first.awards), totals_fit(poll, entitled, second.awards)
  claim every row in range_list(0, poll.election.districts.size) {
    range_list(0, poll.election.parties.size).sum(column => gain(first, second, row, column)) == 0
  }

  claim every column in range_list(0, poll.election.parties.size) {
    range_list(0, poll.election.districts.size).sum(row => gain(first, second, row, column)) == 0
  }

  totals_by_position(poll, entitled, first.awards)
  totals_by_position(poll, entitled, second.awards)
  spec rows = range_list(0, poll.election.districts.size)
  spec columns = range_list(0, poll.election.parties.size)
  prove every row in rows {
    columns.sum(column => gain(first, second, row, column))
      == columns.sum(column => seats_at(second.awards, row, column))
        - columns.sum(column => seats_at(first.awards, row, column))
  }

  prove every column in columns {
    rows.sum(row => gain(first, second, row, column))
      == rows.sum(row => seats_at(second.awards, row, column))
        - rows.sum(row => seats_at(first.awards, row, column))
  }
}

pub proof fn totals_by_position(poll: Poll, entitled: [Award], awards: [List<Award>]) {
  require totals_fit(poll, entitled, awards)
  claim every row in 0..poll.election.districts.size {
    range_list(0, poll.election.parties.size).sum(column => seats_at(awards, row, column))
      == poll.election.districts[row].seats
  }

  claim every column in 0..poll.election.parties.size {
    range_list(0, poll.election.districts.size).sum(row => seats_at(awards, row, column))
      == entitled[column].seats
  }
}

// Every row and column of changes adds up to 0. If a block has no losses, and what's outside both
// its rows and its columns has no gains, then nothing in the block changes.
proof fn block_is_unchanged(
  rows: [Int],
  columns: [Int],
  change: fn(Int, Int) -> Int,
  has_row: fn(Int) -> Bool,
  has_column: fn(Int) -> Bool,
  at_row: Int,
  at_column: Int,
) {
  require every row in rows { columns.sum(column => change(row, column)) == 0 }
  require every column in columns { rows.sum(row => change(row, column)) == 0 }
  require every row in rows {
    every column in columns {
      if has_row(row) {
        not has_column(column) or change(row, column) >= 0
      } else {
        has_column(column) or change(row, column) <= 0
      }
    }
  }

  require rows.has(at_row), columns.has(at_column), has_row(at_row), has_column(at_column)
  claim change(at_row, at_column) == 0

  // Within the block's columns, no row has a net loss. Those rows add up to 0, so none has a gain.
  prove every row in rows {
    columns.sum(column => if has_column(column) { change(row, column) } else { 0 }) >= 0
  }

  sum_by_rows_or_columns(
    rows,
    columns,
    (row, column) => if has_column(column) { change(row, column) } else { 0 },
    row => columns.sum(column => if has_column(column) { change(row, column) } else { 0 }),
    _ => 0,
  )
}
