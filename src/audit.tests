import random
import ./election { Percent }
import ./poll { Votes }
import ./samples { poll_of, with_leaders }

fn sample() -> Poll {
  poll_of([7, 5, 8], [[123, 912, 312], [45, 714, 255], [815, 414, 215]])
}

// Returns whether the audit accepts the right outcome once `tamper` has changed it.
fn accepts(poll: Poll, tamper: fn(edit Entitlement, edit Table)) -> Bool {
  var outcome = audited_count(poll).outcome
  if edit outcome is :awarded(found, seats) { tamper(edit found, edit seats) }
  passes(poll, outcome)
}

test "the audit refuses a wrong total, divisor, tie or qualification" {
  expect accepts(sample(), (_, _) => {})
  expect not accepts(sample(), (_, seats) => seats.awards[0][0].seats += 1)
  expect not accepts(sample(), (_, seats) => seats.awards[0][0].tie = :won)
  expect not accepts(sample(), (_, seats) => seats.party_divisors[1] = Fraction(2))
  expect not accepts(sample(), (_, seats) => seats.district_divisors[2] = Fraction(0))
  expect not accepts(sample(), (found, _) => found.divisor = Fraction(100))
  expect not accepts(sample(), (found, _) => found.qualifies[0] = false)
}

test "the audit refuses a tie that isn't declared" {
  tied = poll_of([3, 3], [[100, 100], [100, 100]])
  expect accepts(tied, (_, _) => {})
  expect not accepts(tied, (_, seats) => seats.awards[1][1].tie = none)
}

test "the audit refuses to call a possible case impossible" {
  :awarded(found, _) = count(sample()) else panic("the sample has a table")
  expect not passes(sample(), :no_party_qualifies)
  expect not passes(sample(), :unplaceable(found, [each(true, false), each(true, false), true]))
  expect audited_count(poll_of([1, 3], [[90, 0], [0, 30]])).outcome is :unplaceable(_, _)
  expect audited_count(poll_of([1], [[0]])).outcome is :no_party_qualifies
}

test "the audit refuses a shortage that only comes from how a tie was settled" {
  poll = poll_of([1, 2], [[6, 0], [0, 6]])
  :awarded(found, _) = count(poll) else panic("the second party can take the tied seat")
  other_way = Entitlement {
    ..found,
    awards: [Award { seats: 2, tie: :won }, Award { seats: 1, tie: :lost }],
  }

  expect is_entitlement(poll, other_way)
    and shortage(poll, other_way.awards, [false, true]).is_real()
  expect not passes(poll, :unplaceable(other_way, [false, true]))
}

test "the audit refuses an outcome that ignores one of the election's terms" {
  votes: List<List<Votes>> = [[3_603, 2_400, 0], [600, 800, 0], [100, 150, 300]]
  plain = poll_of([6, 2, 1], votes, 15)
  with_term = each(
    poll_of([6, 2, 1], votes, 15, district_threshold_percent: 30),
    poll_of([6, 2, 1], votes, 15, vote_per_seat: true),
  )
  expect not passes(with_term, count(plain)) and not passes(plain, count(with_term))

  // The entitlements are the same, and only the table breaks the promise.
  second_wins = poll_of([4, 1], [[2_600, 1_400], [520, 480]])
  expect not passes(with_leaders(second_wins, true), count(second_wins))
}

test "the audit refuses a tie that could only be lost by breaking a promise" {
  poll = poll_of([3, 1], [[300, 300, 0], [0, 0, 100]], leader_gets_seat: true)
  expect accepts(poll, (_, _) => {})
  expect not accepts(poll, (found, _) => found.awards[2].tie = :won)
}

// These are too large for the search in count.tests. Their votes span many orders of magnitude.
test "a middling election always passes its audit" (seed: u64) {
  set_time_limit(2m)
  var rng = random.new(seed)
  (districts, parties) = (1 + rng.below(15), 1 + rng.below(10))
  (most_seats, empty_tenths, digits) = (1 + rng.below(20), rng.below(8), 1 + rng.below(9))
  seats = List.filled_by(districts, _ => 1 + rng.below(most_seats))
  votes = List.filled_by(districts, _ => List.filled_by(parties, _ => {
    is_empty = rng.below(10) < empty_tenths
    Votes(if is_empty { 0 } else { 1 + rng.below(Int(10).pow(rng.below(digits + 1))) })
  }))

  (overall, local) = (Percent.units(rng.below(2_000)), Percent.units(rng.below(10_001)))
  poll = each(
    poll_of(seats, votes),
    poll_of(seats, votes, leader_gets_seat: true),
    poll_of(seats, votes, overall, local, vote_per_seat: true, leader_gets_seat: true),
  )
  expect passes(poll, count(poll))
}

// Each party wins its votes in one district, and has to take its seats in the next.
test "seats that are passed along all of a hundred parties pass the audit" {
  set_time_limit(2m)
  var rng = random.new(1)
  seats = List.filled_by(101, district => if district == 0 { 1 } else { 29 })
  votes = List.filled_by(101, district => List.filled_by(100, party => {
    Votes(match district - party {
      0 => 999_000_000 + rng.below(1_000_000)
      1 => 1 + rng.below(9)
      else => 0
    })
  }))

  expect audited_count(poll_of(seats, votes)).outcome is :awarded(_, _)
}
