// These check that a table can be reproduced with a calculator, and not just in exact arithmetic.
// A quotient's margin is how far it is from the nearest half that would change its seats, as a
// share of its own size. The model works in logarithms, and shares no code with the count.
import big { Nat }
import random
import ./audit
import ./count { Table }
import ./poll { Poll, Votes }
import ./samples { poll_of, promised_with_no_threshold, with_leaders }

// The logarithm of one line's divisor can shift by `room` against another's before a seat changes.
data Bound { from: Size, to: Size, room: F64, is_tie: Bool }

// The logarithm of larger / smaller, which is accurate even if they're nearly equal.
fn log_ratio(larger: Nat, smaller: Nat) -> F64 {
  gap = larger.to_integer().sub(smaller.to_integer())
  (gap.divide_to_float(smaller.to_integer()) else F64.infinity()).log1p()
}

fn bounds(poll: Poll, seats: Table) -> List<Bound> {
  promised = promised_with_no_threshold(poll)
  var found = List<Bound>()
  for district, row in seats.awards {
    for party, award in row {
      votes = poll.votes[district][party]
      if votes == 0 { continue }
      (first, second) = (seats.district_divisors[district], seats.party_divisors[party])
      twice = first.bottom.mul(second.bottom).mul(Nat.from_u64(u64(2 * votes)))
      (divisor, column) = (first.top.mul(second.top), seats.awards.size + party)
      room_above = log_ratio(divisor.mul(Nat.from_u64(u64(2 * award.seats + 1))), twice)
      found.push(Bound { from: column, to: district, room: room_above, is_tie: award.tie == :lost })
      if award.seats == promised[district][party] { continue }
      room_below = log_ratio(twice, divisor.mul(Nat.from_u64(u64(2 * award.seats - 1))))
      found.push(Bound { from: district, to: column, room: room_below, is_tie: award.tie == :won })
    }
  }

  found
}

// Whether any divisors would give this margin to every quotient but the ties.
fn is_attainable(margin: F64, all_bounds: [Bound], lines: Size) -> Bool {
  var shifts = List.filled(lines, 0.0)
  for _ in 0..=lines {
    var is_settled = true
    for bound in all_bounds {
      most = shifts[bound.from] + if bound.is_tie { 0.0 } else { bound.room - margin }
      if most < shifts[bound.to] {
        shifts[bound.to] = most
        is_settled = false
      }
    }

    if is_settled { return true }
  }

  false
}

fn expect_clear_of_halves(poll: Poll) {
  :awarded(_, seats) = audit.audited_count(poll).outcome else return
  all_bounds = bounds(poll, seats)
  least = all_bounds.filter(bound => not bound.is_tie).min_by(bound => bound.room)?.room else return
  lines = poll.votes.size + poll.election.parties.size
  expect least.expm1() >= 0.0001 or not is_attainable(10.0 * least, all_bounds, lines)
}

// Each party stands in a few neighboring districts, so that one divisor depends on the next.
fn chained_poll(edit rng: random.Rng) -> Poll {
  (size, width) = (2 + rng.below(24), 2 + rng.below(2))
  var votes = List.filled(size, List.filled(size, Votes(0)))
  for party in 0..size {
    for step in 0..width {
      votes[(party + step) % size][party] = 20_000 + rng.below(20_000)
    }
  }

  poll_of(List.filled_by(size, _ => 4 + rng.below(2)), votes)
}

// Every district votes in nearly the same shares, so there are many near ties, and some true ones.
fn close_poll(edit rng: random.Rng) -> Poll {
  (districts, parties) = (2 + rng.below(20), 2 + rng.below(10))
  (scale, noise) = (10.pow(2 + rng.below(7)), 2 + 10.pow(rng.below(4)))
  shares = List.filled_by(parties, _ => 1 + rng.below(3))
  poll_of(
    List.filled_by(districts, _ => 1 + rng.below(4)),
    List.filled_by(districts, _ => shares.map(share => Votes(share * scale + rng.below(noise)))),
  )
}

test "every margin is a ten-thousandth, or a tenth of the best that divisors can do" (seed: u64) {
  set_time_limit(2m)
  var rng = random.new(seed)
  poll = if each(true, false) { chained_poll(edit rng) } else { close_poll(edit rng) }
  expect_clear_of_halves(with_leaders(poll, each(false, true)))
}
