// What must never happen to a voter or a party, proved from the criteria that every count meets.
import ./count { Outcome, Table }
import ./criteria {
  has_votes_in, is_entitlement, is_right, is_shortage, minimum_seats, promised, qualifies, support,
  totals_fit,
}
import ./entitlement { Entitlement }
import ./poll { Poll }
import ./rounding { Award }
import ./uniqueness { only_a_tie_moves_a_partys_seat, seats_at, totals_by_position }

// A party never wins a seat where it had no votes, or anywhere if it missed the threshold.
pub proof fn no_seat_without_votes(
  poll: Poll,
  found: Entitlement,
  seats: Table,
  district: Size,
  party: Size,
) {
  require is_right(poll, :awarded(found, seats))
  require district < poll.election.districts.size, party < poll.election.parties.size
  claim seats.awards[district][party].seats >= 0
  claim if seats.awards[district][party].seats > 0 {
    poll.votes[district][party] > 0 and qualifies(poll, party)
  }
}

// Where the election promises it, a qualifying party that beats all the others in a district has a
// seat there.
pub proof fn a_sole_leader_is_seated(
  poll: Poll,
  found: Entitlement,
  seats: Table,
  district: Size,
  party: Size,
) {
  require is_right(poll, :awarded(found, seats)), poll.election.leader_gets_seat
  require district < poll.election.districts.size, party < poll.election.parties.size
  require found.qualifies[party], poll.votes[district][party] > 0
  require every rival, votes in poll.votes[district] {
    rival == party or not found.qualifies[rival] or votes < poll.votes[district][party]
  }

  claim seats.awards[district][party].seats >= 1
}

// A party with more votes overall, or more voters where those count, is never entitled to fewer
// seats. The two exceptions are a smaller party that has just the seats that it was promised, and
// one that qualified by a district where the larger didn't qualify at all.
pub proof fn more_votes_never_hurt(poll: Poll, found: Entitlement, larger: Size, smaller: Size) {
  require is_entitlement(poll, found)
  require larger < poll.election.parties.size, smaller < poll.election.parties.size
  require support(poll, larger) > support(poll, smaller)
  claim found.awards[larger].seats >= found.awards[smaller].seats
    or (poll.election.leader_gets_seat
      and found.awards[smaller].seats == minimum_seats(poll, smaller))
    or (not qualifies(poll, larger)
      and any district in 0..poll.votes.size { criteria.reached_in(poll, district, smaller) })
}

// When districts are reported as short, no table at all has the right totals and keeps every
// promise, however unfair.
pub proof fn a_shortage_leaves_no_table(
  poll: Poll,
  entitled: [Award],
  short: [Bool],
  awards: [List<Award>],
) {
  require totals_fit(poll, entitled, awards)
  require every district in 0..poll.election.districts.size {
    every party in 0..poll.election.parties.size {
      awards[district][party].seats >= promised(poll, district, party)
        and (poll.votes[district][party] > 0 or awards[district][party].seats == 0)
    }
  }

  claim not is_shortage(poll, entitled, short)

  // Add up the short districts' unpromised seats by row, and then by column.
  spec districts = range_list(0, awards.size)
  spec parties = range_list(0, entitled.size)
  totals_by_position(poll, entitled, awards)
  prove every district in districts {
    row_total(poll, awards, short, district)
      == if short.get(district) == true {
        (poll.election.districts.get(district)?.seats else 0) - criteria.promised_in(poll, district)
      } else {
        0
      }
  }

  prove every party in parties {
    column_total(poll, awards, short, party) <= seats_inside(poll, entitled, short, party)
  } by {
    sum_le(
      districts,
      district => short_seats_at(poll, awards, short, district, party),
      district => seats_at(awards, district, party) - promised(poll, district, party),
    )
  }

  sum_by_rows_or_columns(
    districts,
    parties,
    (district, party) => short_seats_at(poll, awards, short, district, party),
    district => row_total(poll, awards, short, district),
    party => column_total(poll, awards, short, party),
  )

  // The rows then come to the seats that are needed, and the columns to at most those available.
  prove districts.sum(district => row_total(poll, awards, short, district))
    == criteria.seats_needed(poll, short)
  prove parties.sum(party => seats_inside(poll, entitled, short, party))
    == criteria.seats_available(poll, entitled, short)
  sum_le(
    parties,
    party => column_total(poll, awards, short, party),
    party => seats_inside(poll, entitled, short, party),
  )
}

spec fn short_seats_at(
  poll: Poll,
  awards: [List<Award>],
  short: [Bool],
  district: Int,
  party: Int,
) -> Int {
  if short.get(district) == true {
    seats_at(awards, district, party) - promised(poll, district, party)
  } else {
    0
  }
}

spec fn row_total(poll: Poll, awards: [List<Award>], short: [Bool], district: Int) -> Int {
  range_list(0, poll.election.parties.size)
    .sum(party => short_seats_at(poll, awards, short, district, party))
}

spec fn column_total(poll: Poll, awards: [List<Award>], short: [Bool], party: Int) -> Int {
  range_list(0, awards.size).sum(district => short_seats_at(poll, awards, short, district, party))
}

// When a case is called impossible, no right division of the seats can be placed at all, whatever
// its divisor and however it settles its ties.
pub proof fn impossible_means_no_table(
  poll: Poll,
  outcome: Outcome,
  other: Entitlement,
  awards: [List<Award>],
) {
  require is_right(poll, outcome),
    is_entitlement(poll, other),
    totals_fit(poll, other.awards, awards)
  require every district in 0..poll.election.districts.size {
    every party in 0..poll.election.parties.size {
      awards[district][party].seats >= promised(poll, district, party)
        and (poll.votes[district][party] > 0 or awards[district][party].seats == 0)
    }
  }

  claim outcome is :awarded(_, _)

  if outcome is :unplaceable(found, short) {
    a_shortage_leaves_no_table(poll, other.awards, short, awards)
    a_shortage_outlasts_ties(poll, found, short, other)
  }

  if outcome is :no_party_qualifies {
    prove every award in other.awards { award.seats == 0 }
  }
}

proof fn a_shortage_outlasts_ties(
  poll: Poll,
  found: Entitlement,
  short: [Bool],
  other: Entitlement,
) {
  require is_entitlement(poll, found), is_entitlement(poll, other)
  require criteria.ties_cant_help(poll, found.awards, short)
  claim criteria.seats_available(poll, other.awards, short)
    <= criteria.seats_available(poll, found.awards, short)

  prove every party in 0..poll.election.parties.size {
    (other.awards[party].seats <= found.awards[party].seats
        or found.awards[party].tie is some(:lost))
      and (other.awards[party].seats >= found.awards[party].seats
        or found.awards[party].tie is some(:won))
  } by {
    only_a_tie_moves_a_partys_seat(poll, found, other, party)
  }

  spec parties = range_list(0, found.awards.size)
  prove criteria.seats_available(poll, found.awards, short)
    == parties.sum(party => seats_inside(poll, found.awards, short, party))
  prove criteria.seats_available(poll, other.awards, short)
    == parties.sum(party => seats_inside(poll, other.awards, short, party))
  prove parties.sum(party => seats_of(found.awards, party))
    == found.awards.sum(award => award.seats)
  prove parties.sum(party => seats_of(other.awards, party))
    == other.awards.sum(award => award.seats)
  if every party in parties {
    if found.awards[party].tie is some(:lost) { not has_votes_in(poll, short, party) }
  } {
    // No party inside lost a tie, so none of them can gain.
    sum_le(
      parties,
      party => seats_inside(poll, other.awards, short, party),
      party => seats_inside(poll, found.awards, short, party),
    )
  } else {
    // No party outside won one, so none of those can lose.
    sum_le(
      parties,
      party => seats_of(found.awards, party) - seats_inside(poll, found.awards, short, party),
      party => seats_of(other.awards, party) - seats_inside(poll, other.awards, short, party),
    )
  }
}

spec fn seats_of(entitled: [Award], party: Int) -> Int { entitled.get(party)?.seats else 0 }

spec fn seats_inside(poll: Poll, entitled: [Award], short: [Bool], party: Int) -> Int {
  if has_votes_in(poll, short, party) {
    seats_of(entitled, party) - minimum_seats(poll, party)
  } else {
    0
  }
}
