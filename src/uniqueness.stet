// Every tie is declared: whatever its divisors, another right outcome differs only where one is.
import ./entitlement { Entitlement }
import ./poll { Poll }
import ./promises { is_entitlement, qualifies, rounds_to }
import ./rounding { Award }

pub proof fn only_a_tie_moves_a_partys_seat(
  poll: Poll,
  found: Entitlement,
  other: Entitlement,
  party: Size,
) {
  require is_entitlement(poll, found), is_entitlement(poll, other)
  require party < poll.election.parties.size
  claim if other.awards[party].seats > found.awards[party].seats {
    found.awards[party].tie is some(:lost)
  }

  claim if other.awards[party].seats < found.awards[party].seats {
    found.awards[party].tie is some(:won)
  }

  // With a smaller divisor no party has fewer seats, and the total is the same, so none has more.
  spec parties = range_list(0, poll.election.parties.size)
  spec (ours, theirs) = (found.divisor, other.divisor)
  spec excess = ours.top.value() * theirs.bottom.value() - theirs.top.value() * ours.bottom.value()
  prove every at in parties { compares(excess, found.awards[at], other.awards[at]) } by {
    two_roundings(
      if qualifies(poll, at) { promises.overall_vote(poll, at) } else { 0 },
      ours.top.value(),
      ours.bottom.value(),
      found.awards[at],
      theirs.top.value(),
      theirs.bottom.value(),
      other.awards[at],
    )
  }

  if excess > 0 { none_is_larger(found.awards, other.awards) }
  if excess < 0 { none_is_larger(other.awards, found.awards) }
}

proof fn none_is_larger(low: [Award], high: [Award]) {
  require low.size == high.size, every at in 0..low.size { low[at].seats <= high[at].seats }
  claim low.sum(award => award.seats) <= high.sum(award => award.seats)
  claim if low.sum(award => award.seats) == high.sum(award => award.seats) {
    every at in 0..low.size { low[at].seats == high[at].seats }
  }

  if low.size > 0 { none_is_larger(low[..low.size - 1], high[..high.size - 1]) }
}

// How two roundings of the same votes compare, where `excess` has the sign of the first's divisor
// less the second's.
spec fn compares(excess: Int, first: Award, second: Award) -> Bool {
  (second.seats <= first.seats or excess > 0 or (excess == 0 and first.tie is some(:lost)))
    and (second.seats >= first.seats or excess < 0 or (excess == 0 and first.tie is some(:won)))
}

proof fn two_roundings(
  votes: Int,
  top: Int,
  bottom: Int,
  first: Award,
  other_top: Int,
  other_bottom: Int,
  second: Award,
) {
  require rounds_to(votes, top, bottom, first), rounds_to(votes, other_top, other_bottom, second)
  claim compares(top * other_bottom - other_top * bottom, first, second)
}
