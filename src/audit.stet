// Checks an outcome as a member of the public would, without any of the count's own arithmetic.
// The count may then be changed freely, since no outcome leaves here unless it's right.
//
// It also works out the published figures that an outcome doesn't hold: the voters, where each
// party reached the district threshold, the leaders, the minimum seats and the shortage.
// publication.stet calls those for each request, so an edit to one of them changes results that
// have been published.
import big { Nat }
import ./count { Outcome, Table, count }
import ./criteria
import ./entitlement { Entitlement }
import ./fraction { Fraction }
import ./poll { Poll, Votes }
import ./rounding { Award }

// Only this module can make one, so the claim follows an outcome to where it's saved.
pub type Audited { pub readonly poll: Poll, pub readonly outcome: Outcome }
  claim criteria.is_right(@poll, @outcome)

pub fn audited_count(poll: Poll) -> Audited {
  claim result.poll == poll

  outcome = count(poll)
  if not passes(poll, outcome) { panic("the count failed its audit") }
  Audited { poll, outcome }
}

fn passes(poll: Poll, outcome: Outcome) -> Bool {
  claim if result { criteria.is_right(poll, outcome) }

  match outcome {
    :awarded(found, seats) => is_entitlement(poll, found)
      and totals_fit(poll, found.awards, seats.awards)
      and is_reproducible(poll, found, seats)
    :unplaceable(found, short) => is_entitlement(poll, found)
      and short.size == poll.votes.size
      and shortage(poll, found.awards, short).is_real()
      and ties_cant_help(poll, found.awards, short)
    :no_party_qualifies => not qualifying(poll).has(true)
  }
}

pub fn entry_voters(poll: Poll, district: Size, party: Size) -> Int {
  require district < poll.votes.size, party < poll.election.parties.size
  claim result == criteria.entry_voters(poll, district, party)

  seats = poll.election.districts[district].seats
  (2 * poll.votes[district][party] + seats) / (2 * seats)
}

pub fn party_voters(poll: Poll, party: Size) -> Int {
  require party < poll.election.parties.size
  claim result == criteria.party_voters(poll, party)

  var total = 0
  for district in 0..poll.votes.size { total += entry_voters(poll, district, party) }
  total
}

pub fn total_voters(poll: Poll) -> Int {
  claim result == criteria.total_voters(poll)

  var total = 0
  for party in 0..poll.election.parties.size { total += party_voters(poll, party) }
  total
}

fn support(poll: Poll, party: Size) -> Int {
  require party < poll.election.parties.size
  claim result == criteria.support(poll, party)

  if poll.election.vote_per_seat { return party_voters(poll, party) }
  poll.votes.sum(row => row[party])
}

// Marks the districts in which the party reached the district threshold.
pub fn reached_in(poll: Poll, party: Size) -> List<Bool> {
  require party < poll.election.parties.size
  claim result.size == poll.votes.size
  claim every district, has_reached in result {
    has_reached == criteria.reached_in(poll, district, party)
  }

  poll.votes.map(row => {
    poll.election.district_threshold_percent is some(threshold)
      and row[party] > 0
      and row[party] * 10_000 >= threshold.units * row.sum()
  })
}

fn qualifying(poll: Poll) -> List<Bool> {
  claim result.size == poll.election.parties.size
  claim every party, qualifies in result { qualifies == criteria.qualifies(poll, party) }

  total = if poll.election.vote_per_seat {
    total_voters(poll)
  } else {
    poll.votes.sum(row => row.sum())
  }

  List.filled_by(poll.election.parties.size, party => {
    own = support(poll, party)
    own > 0
      and (own * 10_000 >= poll.election.threshold_percent.units * total
        or reached_in(poll, party).has(true))
  })
}

// By district, and then party.
pub fn leaders(poll: Poll) -> List<List<Bool>> {
  claim result.size == poll.votes.size and every district, row in result {
    row.size == poll.election.parties.size
      and every party, leads in row { leads == criteria.leads(poll, district, party) }
  }

  qualifies = qualifying(poll)
  poll.votes.map(row => List.filled_by(row.size, party => leads(row, qualifies, party)))
}

fn leads(row: [Votes], qualifies: [Bool], party: Size) -> Bool {
  require qualifies.size == row.size, party < row.size

  if not qualifies[party] or row[party] == 0 { return false }
  for rival, votes in row {
    if qualifies[rival] and votes > row[party] { return false }
  }

  true
}

fn promised(poll: Poll) -> List<List<Int>> {
  claim result.size == poll.votes.size and every district, row in result {
    row.size == poll.election.parties.size
      and every party, seats in row { seats == criteria.promised(poll, district, party) }
  }

  if not poll.election.leader_gets_seat { return poll.votes.map(row => row.map(_ => 0)) }
  leaders(poll)
    .map(row => List.filled_by(row.size, party => if is_only_one(row, party) { 1 } else { 0 }))
}

fn is_only_one(marks: [Bool], at: Size) -> Bool {
  require at < marks.size

  if not marks[at] { return false }
  for other, is_marked in marks {
    if is_marked and other != at { return false }
  }

  true
}

pub fn minimum_seats(poll: Poll) -> List<Int> {
  claim result.size == poll.election.parties.size
  claim every party, seats in result { seats == criteria.minimum_seats(poll, party) }

  by_district = promised(poll)
  List.filled_by(poll.election.parties.size, party => by_district.sum(row => row[party]))
}

fn rounds_to(votes: Int, top: Nat, bottom: Nat, minimum: Int, award: Award) -> Bool {
  claim if result {
    criteria.rounds_to(votes, top.value(), bottom.value(), minimum, award)
  }

  if top.is_zero() or bottom.is_zero() or minimum < 0 or award.seats < minimum { return false }
  twice = bottom.to_integer().mul_int(2 * votes)
  versus_below = twice.compare(top.to_integer().mul_int(2 * award.seats - 1))
  versus_above = twice.compare(top.to_integer().mul_int(2 * award.seats + 1))
  match award.tie {
    none => (versus_below > 0 or award.seats == minimum) and versus_above < 0
    some(:won) => versus_below == 0 and award.seats > minimum
    some(:lost) => versus_above == 0
  }
}

fn is_entitlement(poll: Poll, found: Entitlement) -> Bool {
  claim if result { criteria.is_entitlement(poll, found) }

  (parties, minimums) = (poll.election.parties.size, minimum_seats(poll))
  if found.qualifies != qualifying(poll) or found.awards.size != parties { return false }
  for party in 0..parties {
    votes = if found.qualifies[party] { support(poll, party) } else { 0 }
    if not rounds_to(
      votes,
      found.divisor.top,
      found.divisor.bottom,
      minimums[party],
      found.awards[party],
    ) {
      return false
    }
  }

  found.awards.sum(award => award.seats) == poll.election.districts.sum(it => it.seats)
}

fn has_shape(poll: Poll, awards: [List<Award>]) -> Bool {
  claim result == criteria.has_shape(poll, awards)

  awards.size == poll.election.districts.size
    and awards.all(row => row.size == poll.election.parties.size)
}

fn totals_fit(poll: Poll, entitled: [Award], awards: [List<Award>]) -> Bool {
  claim if result { criteria.totals_fit(poll, entitled, awards) }

  if not has_shape(poll, awards) or entitled.size != poll.election.parties.size { return false }
  for district, row in awards {
    if row.sum(award => award.seats) != poll.election.districts[district].seats { return false }
  }

  for party, award in entitled {
    if awards.sum(row => row[party].seats) != award.seats { return false }
  }

  true
}

fn entry_rounds(
  votes: Int,
  district: Fraction,
  party: Fraction,
  minimum: Int,
  award: Award,
) -> Bool {
  claim if result {
    criteria.entry_rounds(votes, district, party, minimum, award)
  }

  rounds_to(votes, district.top.mul(party.top), district.bottom.mul(party.bottom), minimum, award)
}

fn is_reproducible(poll: Poll, found: Entitlement, seats: Table) -> Bool {
  claim if result { criteria.is_reproducible(poll, found, seats) }

  (districts, parties) = (poll.election.districts.size, poll.election.parties.size)
  if not has_shape(poll, seats.awards) or found.qualifies.size != parties { return false }
  if seats.district_divisors.size != districts or seats.party_divisors.size != parties {
    return false
  }

  minimums = promised(poll)
  for district in 0..districts {
    for party in 0..parties {
      if not entry_rounds(
        if found.qualifies[party] { poll.votes[district][party] } else { 0 },
        seats.district_divisors[district],
        seats.party_divisors[party],
        minimums[district][party],
        seats.awards[district][party],
      ) {
        return false
      }
    }
  }

  true
}

// Some districts' seats, the parties that had votes there, and what those are entitled to in all.
// Promised seats are left out of both.
pub data Shortage { needed: Int, parties: List<Bool>, available: Int }

fn Shortage.is_real(self) -> Bool { @available < @needed }

pub fn shortage(poll: Poll, entitled: [Award], short: [Bool]) -> Shortage {
  require short.size == poll.votes.size, entitled.size == poll.election.parties.size
  claim result.needed == criteria.seats_needed(poll, short)
  claim result.available == criteria.seats_available(poll, entitled, short)
  claim result.parties.size == entitled.size and every party, is_there in result.parties {
    is_there == criteria.has_votes_in(poll, short, party)
  }

  (by_district, by_party) = (promised(poll), minimum_seats(poll))
  var found = Shortage { needed: 0, parties: [], available: 0 }
  for district, is_short in short {
    if is_short {
      found.needed += poll.election.districts[district].seats - by_district[district].sum()
    }
  }

  for party, award in entitled {
    has_votes = has_votes_in(poll, short, party)
    found.parties.push(has_votes)
    if has_votes { found.available += award.seats - by_party[party] }
  }

  found
}

fn ties_cant_help(poll: Poll, entitled: [Award], short: [Bool]) -> Bool {
  require short.size == poll.votes.size, entitled.size == poll.election.parties.size
  claim result == criteria.ties_cant_help(poll, entitled, short)

  var lost_inside = false, won_outside = false
  for party, award in entitled {
    is_inside = has_votes_in(poll, short, party)
    if award.tie is some(:lost) and is_inside { lost_inside = true }
    if award.tie is some(:won) and not is_inside { won_outside = true }
  }

  not (lost_inside and won_outside)
}

fn has_votes_in(poll: Poll, districts: [Bool], party: Size) -> Bool {
  require districts.size == poll.votes.size, party < poll.election.parties.size
  claim result == criteria.has_votes_in(poll, districts, party)

  for district, row in poll.votes {
    if districts[district] and row[party] > 0 { return true }
  }

  false
}
