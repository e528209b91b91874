// The check that a member of the public makes, from a publication alone, and a proof that it
// passes.
import ./count { Outcome, Table }
import ./criteria { is_right, rounds_to }
import ./entitlement { Entitlement }
import ./faithful { shows, shows_district, shows_party }
import ./fraction { Fraction }
import ./numerals { read_number }
import ./poll { Poll }
import ./publication { DistrictResult, Entry, PartyResult, Publication }
import ./rounding { Award }
import ./terms_by_hand { minimum_seats, promised, shows_standing, standings_check_out, support }

pub spec fn checks_out(shown: Publication) -> Bool {
  standings_check_out(shown)
    and (every party in 0..shown.parties.size { entitlement_checks_out(shown, party) })
    and (shown.outcome is :impossible or table_checks_out(shown))
}

spec fn table_checks_out(shown: Publication) -> Bool {
  (every party in 0..shown.parties.size { party_adds_up(shown, party) })
    and every district in 0..shown.districts.size { district_checks_out(shown, district) }
}

spec fn entitlement_checks_out(shown: Publication, at: Int) -> Bool {
  party = shown.parties.get(at) else return false
  if not party.qualifies { return party.seats == 0 and party.tie is none }
  divisor = read_number(shown.overall_divisor else "") else return false
  rounds_to(support(shown, at), divisor.top, divisor.bottom, minimum_seats(shown, at), Award {
    seats: party.seats,
    tie: party.tie,
  })
}

spec fn party_adds_up(shown: Publication, at: Int) -> Bool {
  party = shown.parties.get(at) else return false
  party.seats == shown.districts.sum(district => district.entries.get(at)?.seats else 0)
}

spec fn district_checks_out(shown: Publication, at: Int) -> Bool {
  district = shown.districts.get(at) else return false
  district.entries.size == shown.parties.size
    and district.seats == district.entries.sum(entry => entry.seats else 0)
    and every party, entry in district.entries {
      entry_checks_out(entry, district, shown.parties[party], promised(shown, at, party))
    }
}

spec fn entry_checks_out(
  entry: Entry,
  district: DistrictResult,
  party: PartyResult,
  minimum: Int,
) -> Bool {
  seats = entry.seats else return false
  if entry.party != party.name { return false }
  if not party.qualifies { return seats == 0 and entry.tie is none }
  row = read_number(district.divisor else "") else return false
  column = read_number(party.divisor else "") else return false
  rounds_to(entry.votes, row.top * column.top, row.bottom * column.bottom, minimum, Award {
    seats,
    tie: entry.tie,
  })
}

pub proof fn every_published_result_checks_out(shown: Publication, poll: Poll, outcome: Outcome) {
  require is_right(poll, outcome), shows(shown, poll, outcome)
  claim checks_out(shown)

  match outcome {
    :awarded(found, seats) => {
      entitlements_check_out(shown, poll, found, seats)
      prove every party in 0..shown.parties.size { party_adds_up(shown, party) } by {
        a_party_adds_up(shown, poll, found, seats, party)
      }

      prove every district in 0..shown.districts.size { district_checks_out(shown, district) } by {
        a_district_checks_out(shown, poll, found, seats, district)
      }
    }
    :unplaceable(found, _) => entitlements_check_out(shown, poll, found, none)
    :no_party_qualifies => {}
  }

  terms_by_hand.every_standing_checks_out(shown, poll)
}

proof fn entitlements_check_out(shown: Publication, poll: Poll, found: Entitlement, seats: Table?) {
  require criteria.is_entitlement(poll, found), faithful.shows_parts(shown, poll, found, seats)
  claim shows_standing(shown, poll)
  claim every party in 0..shown.parties.size { entitlement_checks_out(shown, party) }

  prove every at in 0..shown.parties.size { entitlement_checks_out(shown, at) } by {
    terms_by_hand.same_minimum(shown, poll, at)
    prove shows_party(shown.parties[at], poll, found, seats, at)
    if not found.qualifies[at] { prove criteria.minimum_seats(poll, at) == 0 }
    if read_number(shown.overall_divisor else "") is some(divisor) {
      equal_divisors_round_alike(
        if found.qualifies[at] { criteria.support(poll, at) } else { 0 },
        criteria.minimum_seats(poll, at),
        found.awards[at],
        found.divisor.top.value(),
        found.divisor.bottom.value(),
        divisor.top,
        divisor.bottom,
      )
    }
  }
}

proof fn a_party_adds_up(
  shown: Publication,
  poll: Poll,
  found: Entitlement,
  seats: Table,
  at: Int,
) {
  require criteria.totals_fit(poll, found.awards, seats.awards)
  require faithful.shows_parts(shown, poll, found, seats), 0 <= at < shown.parties.size
  claim party_adds_up(shown, at)

  prove shown.districts.sum(district => district.entries.get(at)?.seats else 0)
    == seats.awards.sum(row => row.get(at)?.seats else 0)
}

proof fn a_district_checks_out(
  shown: Publication,
  poll: Poll,
  found: Entitlement,
  seats: Table,
  at: Int,
) {
  require criteria.is_reproducible(poll, found, seats),
    criteria.totals_fit(poll, found.awards, seats.awards)
  require faithful.shows_parts(shown, poll, found, seats),
    shows_standing(shown, poll),
    0 <= at < shown.districts.size
  claim district_checks_out(shown, at)

  spec district = shown.districts[at]
  prove shows_district(district, poll, seats, at)
  prove every party in 0..shown.parties.size {
    entry_checks_out(
      district.entries[party],
      district,
      shown.parties[party],
      promised(shown, at, party),
    )
  } by {
    terms_by_hand.same_promise(shown, poll, at, party)
    an_entry_checks_out(
      district.entries[party],
      district,
      shown.parties[party],
      seats.district_divisors[at],
      seats.party_divisors[party],
      promised(shown, at, party),
      seats.awards[at][party],
    )
  }
}

proof fn an_entry_checks_out(
  entry: Entry,
  district: DistrictResult,
  party: PartyResult,
  row: Fraction,
  column: Fraction,
  minimum: Int,
  award: Award,
) {
  require criteria.entry_rounds(
    if party.qualifies { entry.votes } else { 0 },
    row,
    column,
    minimum,
    award,
  )
  require entry.party == party.name, entry.seats == award.seats, entry.tie == award.tie
  require faithful.shows_divisor(district.divisor, row),
    not party.qualifies or faithful.shows_divisor(party.divisor, column)
  require party.qualifies or minimum == 0
  claim entry_checks_out(entry, district, party, minimum)

  if party.qualifies
      and read_number(district.divisor else "") is some(first)
      and read_number(party.divisor else "") is some(second) {
    equal_divisors_round_alike(
      entry.votes,
      minimum,
      award,
      row.top.value() * column.top.value(),
      row.bottom.value() * column.bottom.value(),
      first.top * second.top,
      first.bottom * second.bottom,
    )
  }
}

proof fn equal_divisors_round_alike(
  votes: Int,
  minimum: Int,
  award: Award,
  top: Int,
  bottom: Int,
  other_top: Int,
  other_bottom: Int,
) {
  require rounds_to(votes, top, bottom, minimum, award),
    other_bottom > 0,
    other_top * bottom == top * other_bottom
  claim rounds_to(votes, other_top, other_bottom, minimum, award)
}
