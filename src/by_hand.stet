// The check that a member of the public makes, from a publication alone, and a proof that it
// passes.
import ./count { Outcome, Table }
import ./entitlement { Entitlement }
import ./faithful { shows, shows_district, shows_party }
import ./fraction { Fraction }
import ./numerals { read_number }
import ./poll { Poll }
import ./promises { is_right, rounds_to }
import ./publication { DistrictResult, Entry, PartyResult, Publication }
import ./rounding { Award }

pub spec fn checks_out(shown: Publication) -> Bool {
  (every party in 0..shown.parties.size { party_checks_out(shown, party) })
    and every district in shown.districts { district_checks_out(district, shown.parties) }
}

spec fn party_checks_out(shown: Publication, at: Int) -> Bool {
  party = shown.parties.get(at) else return false
  divisor = read_number(shown.overall_divisor else "") else return false
  party.votes == shown.districts.sum(district => district.entries.get(at)?.votes else 0)
    and party.seats == shown.districts.sum(district => district.entries.get(at)?.seats else 0)
    and party.qualifies
      == (party.votes > 0
        and party.votes * 10_000 >= shown.threshold_percent.units * shown.total_votes)
    and rounds_to(
      if party.qualifies { party.votes } else { 0 },
      divisor.top,
      divisor.bottom,
      party.minimum_seats else 0,
      Award { seats: party.seats, tie: party.tie },
    )
}

spec fn district_checks_out(district: DistrictResult, parties: [PartyResult]) -> Bool {
  district.entries.size == parties.size
    and district.seats == district.entries.sum(entry => entry.seats else 0)
    and every at, entry in district.entries { entry_checks_out(entry, district, parties[at]) }
}

spec fn entry_checks_out(entry: Entry, district: DistrictResult, party: PartyResult) -> Bool {
  seats = entry.seats else return false
  if entry.party != party.name { return false }
  if not party.qualifies { return seats == 0 and entry.tie is none }
  row = read_number(district.divisor else "") else return false
  column = read_number(party.divisor else "") else return false
  rounds_to(
    entry.votes,
    row.top * column.top,
    row.bottom * column.bottom,
    promised(district, party),
    Award { seats, tie: entry.tie },
  )
}

spec fn promised(district: DistrictResult, party: PartyResult) -> Int {
  if district.leaders is some([only]) and only == party.name { 1 } else { 0 }
}

pub proof fn every_published_table_checks_out(shown: Publication, poll: Poll, outcome: Outcome) {
  require is_right(poll, outcome), shows(shown, poll, outcome), shown.outcome is :awarded
  claim checks_out(shown)

  if outcome is :awarded(found, seats) {
    prove every party in 0..shown.parties.size { party_checks_out(shown, party) } by {
      a_party_checks_out(shown, poll, found, seats, party)
    }

    prove every district in 0..shown.districts.size {
      district_checks_out(shown.districts[district], shown.parties)
    } by {
      a_district_checks_out(shown, poll, found, seats, district)
    }
  }
}

proof fn a_party_checks_out(
  shown: Publication,
  poll: Poll,
  found: Entitlement,
  seats: Table,
  at: Int,
) {
  require promises.is_entitlement(poll, found),
    promises.totals_fit(poll, found.awards, seats.awards)
  require faithful.shows_parts(shown, poll, found, seats), 0 <= at < shown.parties.size
  claim party_checks_out(shown, at)

  spec party = shown.parties[at]
  prove every district in 0..shown.districts.size {
    shown.districts[district].entries.get(at) is some(entry)
      and entry.votes == poll.votes[district][at]
      and entry.seats == seats.awards[district][at].seats
  }

  prove shown.districts.sum(district => district.entries.get(at)?.votes else 0)
    == poll.votes.sum(row => row.get(at) else 0)
  prove shown.districts.sum(district => district.entries.get(at)?.seats else 0)
    == seats.awards.sum(row => row.get(at)?.seats else 0)
  if read_number(shown.overall_divisor else "") is some(divisor) {
    equal_divisors_round_alike(
      if party.qualifies { party.votes } else { 0 },
      promises.minimum_seats(poll, at),
      found.awards[at],
      found.divisor.top.value(),
      found.divisor.bottom.value(),
      divisor.top,
      divisor.bottom,
    )
  }
}

proof fn a_district_checks_out(
  shown: Publication,
  poll: Poll,
  found: Entitlement,
  seats: Table,
  at: Int,
) {
  require promises.is_reproducible(poll, found, seats),
    promises.totals_fit(poll, found.awards, seats.awards)
  require faithful.shows_parts(shown, poll, found, seats), 0 <= at < shown.districts.size
  claim district_checks_out(shown.districts[at], shown.parties)

  spec district = shown.districts[at]
  prove shows_district(district, poll, seats, at)
  prove every party in 0..shown.parties.size {
    entry_checks_out(district.entries[party], district, shown.parties[party])
  } by {
    an_entry_checks_out(
      district.entries[party],
      district,
      shown.parties[party],
      seats.district_divisors[at],
      seats.party_divisors[party],
      seats.awards[at][party],
    )
  }
}

proof fn an_entry_checks_out(
  entry: Entry,
  district: DistrictResult,
  party: PartyResult,
  row: Fraction,
  column: Fraction,
  award: Award,
) {
  require promises.entry_rounds(
    if party.qualifies { entry.votes } else { 0 },
    row,
    column,
    promised(district, party),
    award,
  )
  require entry.party == party.name, entry.seats == award.seats, entry.tie == award.tie
  require faithful.shows_divisor(district.divisor, row),
    not party.qualifies or faithful.shows_divisor(party.divisor, column)
  claim entry_checks_out(entry, district, party)

  if party.qualifies
      and read_number(district.divisor else "") is some(first)
      and read_number(party.divisor else "") is some(second) {
    equal_divisors_round_alike(
      entry.votes,
      promised(district, party),
      award,
      row.top.value() * column.top.value(),
      row.bottom.value() * column.bottom.value(),
      first.top * second.top,
      first.bottom * second.bottom,
    )
  }
}

proof fn equal_divisors_round_alike(
  votes: Int,
  minimum: Int,
  award: Award,
  top: Int,
  bottom: Int,
  other_top: Int,
  other_bottom: Int,
) {
  require rounds_to(votes, top, bottom, minimum, award),
    other_bottom > 0,
    other_top * bottom == top * other_bottom
  claim rounds_to(votes, other_top, other_bottom, minimum, award)
}
