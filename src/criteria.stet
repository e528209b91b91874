// What a right outcome is, in exact arithmetic. Nothing here runs, or shares code with the count.
import ./count { Outcome, Table }
import ./entitlement { Entitlement }
import ./fraction { Fraction }
import ./poll { Poll }
import ./rounding { Award }

pub spec fn overall_vote(poll: Poll, party: Int) -> Int {
  poll.votes.sum(row => row.get(party) else 0)
}

// The nearest whole number to votes / seats, where an exact half goes up.
pub spec fn per_seat(votes: Int, seats: Int) -> Int {
  claim if votes >= 0 and seats > 0 {
    (2 * result - 1) * seats <= 2 * votes < (2 * result + 1) * seats
  }

  if seats > 0 { (2 * votes + seats) / (2 * seats) } else { 0 }
}

pub spec fn votes_at(poll: Poll, district: Int, party: Int) -> Int {
  poll.votes.get(district)?.get(party) else 0
}

pub spec fn entry_voters(poll: Poll, district: Int, party: Int) -> Int {
  per_seat(votes_at(poll, district, party), poll.election.districts.get(district)?.seats else 0)
}

pub spec fn party_voters(poll: Poll, party: Int) -> Int {
  range_list(0, poll.votes.size).sum(district => entry_voters(poll, district, party))
}

pub spec fn total_voters(poll: Poll) -> Int {
  range_list(0, poll.election.parties.size).sum(party => party_voters(poll, party))
}

// What counts for a party in the overall threshold and the overall division.
pub spec fn support(poll: Poll, party: Int) -> Int {
  if poll.election.vote_per_seat { party_voters(poll, party) } else { overall_vote(poll, party) }
}

pub spec fn total_support(poll: Poll) -> Int {
  if poll.election.vote_per_seat { total_voters(poll) } else { poll.votes.sum(row => row.sum()) }
}

// A threshold's units are hundredths of a percent.
pub spec fn reached_in(poll: Poll, district: Int, party: Int) -> Bool {
  threshold = poll.election.district_threshold_percent else return false
  row = poll.votes.get(district) else return false
  votes_at(poll, district, party) > 0
    and votes_at(poll, district, party) * 10_000 >= threshold.units * row.sum()
}

pub spec fn qualifies(poll: Poll, party: Int) -> Bool {
  support(poll, party) > 0
    and (support(poll, party) * 10_000
        >= poll.election.threshold_percent.units * total_support(poll)
      or any district in 0..poll.votes.size { reached_in(poll, district, party) })
}

pub spec fn leads(poll: Poll, district: Int, party: Int) -> Bool {
  qualifies(poll, party)
    and votes_at(poll, district, party) > 0
    and every rival in 0..poll.election.parties.size {
      not qualifies(poll, rival)
        or votes_at(poll, district, rival) <= votes_at(poll, district, party)
    }
}

// The least that an entry may be.
pub spec fn promised(poll: Poll, district: Int, party: Int) -> Int {
  is_sole_leader = leads(poll, district, party) and every rival in 0..poll.election.parties.size {
    rival == party or not leads(poll, district, rival)
  }

  if poll.election.leader_gets_seat and is_sole_leader { 1 } else { 0 }
}

pub spec fn minimum_seats(poll: Poll, party: Int) -> Int {
  range_list(0, poll.votes.size).sum(district => promised(poll, district, party))
}

pub spec fn promised_in(poll: Poll, district: Int) -> Int {
  range_list(0, poll.election.parties.size).sum(party => promised(poll, district, party))
}

// The quotient votes / (top / bottom) is less than half a seat from the award, or exactly half a
// seat away and declared as a tie. But an award at its minimum covers any lower quotient, with no
// tie.
pub spec fn rounds_to(votes: Int, top: Int, bottom: Int, minimum: Int, award: Award) -> Bool {
  twice = 2 * votes * bottom
  (below, above) = ((2 * award.seats - 1) * top, (2 * award.seats + 1) * top)
  top > 0 and bottom > 0 and award.seats >= minimum >= 0 and match award.tie {
    none => (below < twice or award.seats == minimum) and twice < above
    some(:won) => twice == below and award.seats > minimum
    some(:lost) => twice == above
  }
}

pub spec fn is_entitlement(poll: Poll, found: Entitlement) -> Bool {
  found.qualifies.size == poll.election.parties.size
    and found.awards.size == poll.election.parties.size
    and found.awards.sum(award => award.seats) == poll.election.districts.sum(it => it.seats)
    and every party in 0..poll.election.parties.size {
      found.qualifies[party] == qualifies(poll, party)
        and rounds_to(
          if found.qualifies[party] { support(poll, party) } else { 0 },
          found.divisor.top.value(),
          found.divisor.bottom.value(),
          minimum_seats(poll, party),
          found.awards[party],
        )
    }
}

pub spec fn has_shape(poll: Poll, awards: [List<Award>]) -> Bool {
  awards.size == poll.election.districts.size
    and every row in awards { row.size == poll.election.parties.size }
}

pub spec fn totals_fit(poll: Poll, entitled: [Award], awards: [List<Award>]) -> Bool {
  has_shape(poll, awards)
    and entitled.size == poll.election.parties.size
    and (every district in 0..awards.size {
      awards[district].sum(award => award.seats) == poll.election.districts[district].seats
    })
    and every party in 0..entitled.size {
      awards.sum(row => row.get(party)?.seats else 0) == entitled[party].seats
    }
}

pub spec fn is_reproducible(poll: Poll, found: Entitlement, seats: Table) -> Bool {
  has_shape(poll, seats.awards)
    and found.qualifies.size == poll.election.parties.size
    and seats.district_divisors.size == poll.election.districts.size
    and seats.party_divisors.size == poll.election.parties.size
    and every district in 0..poll.election.districts.size {
      every party in 0..poll.election.parties.size {
        entry_rounds(
          if found.qualifies[party] { poll.votes[district][party] } else { 0 },
          seats.district_divisors[district],
          seats.party_divisors[party],
          promised(poll, district, party),
          seats.awards[district][party],
        )
      }
    }
}

pub spec fn entry_rounds(
  votes: Int,
  district: Fraction,
  party: Fraction,
  minimum: Int,
  award: Award,
) -> Bool {
  top = district.top.value() * party.top.value()
  rounds_to(votes, top, district.bottom.value() * party.bottom.value(), minimum, award)
}

pub spec fn has_votes_in(poll: Poll, districts: [Bool], party: Int) -> Bool {
  any district in 0..poll.votes.size {
    districts.get(district) == true and (poll.votes[district].get(party) else 0) > 0
  }
}

// This and seats_available leave out the promised seats.
pub spec fn seats_needed(poll: Poll, short: [Bool]) -> Int {
  districts = poll.election.districts
  range_list(0, districts.size).sum(district => {
    if short.get(district) == true {
      (districts.get(district)?.seats else 0) - promised_in(poll, district)
    } else {
      0
    }
  })
}

pub spec fn seats_available(poll: Poll, entitled: [Award], short: [Bool]) -> Int {
  range_list(0, entitled.size).sum(party => {
    if has_votes_in(poll, short, party) {
      (entitled.get(party)?.seats else 0) - minimum_seats(poll, party)
    } else {
      0
    }
  })
}

// The marked districts have more seats than all the parties with votes in them are entitled to.
pub spec fn is_shortage(poll: Poll, entitled: [Award], short: [Bool]) -> Bool {
  seats_available(poll, entitled, short) < seats_needed(poll, short)
}

// No other way to settle the ties gives those parties more seats, since none of them lost a tie, or
// else nobody but them won one.
pub spec fn ties_cant_help(poll: Poll, entitled: [Award], short: [Bool]) -> Bool {
  (every party in 0..entitled.size {
    if entitled[party].tie is some(:lost) { not has_votes_in(poll, short, party) }
  })
    or every party in 0..entitled.size {
      if entitled[party].tie is some(:won) { has_votes_in(poll, short, party) }
    }
}

pub spec fn is_right(poll: Poll, outcome: Outcome) -> Bool {
  match outcome {
    :awarded(found, seats) => is_entitlement(poll, found)
      and totals_fit(poll, found.awards, seats.awards)
      and is_reproducible(poll, found, seats)
    :unplaceable(found, short) => is_entitlement(poll, found)
      and short.size == poll.votes.size
      and is_shortage(poll, found.awards, short)
      and ties_cant_help(poll, found.awards, short)
    :no_party_qualifies => every party in 0..poll.election.parties.size {
      not qualifies(poll, party)
    }
  }
}
