// What it means for a publication to show a poll and its outcome, with each thing in its place.
// Nothing here runs, or shares code with `publish`.
import ./count { Outcome, Table }
import ./criteria
import ./entitlement { Entitlement }
import ./fraction { Fraction }
import ./numerals { spells }
import ./poll { Poll }
import ./publication { DistrictResult, PartyResult, Publication, ShortageResult }
import ./rounding { Award }

pub spec fn shows(shown: Publication, poll: Poll, outcome: Outcome) -> Bool {
  match outcome {
    :awarded(found, seats) => shows_parts(shown, poll, found, seats) and shown.shortage is none
    :unplaceable(found, short) => shows_parts(shown, poll, found, none)
      and shown.shortage is some(shortage)
      and shows_shortage(shortage, poll, found.awards, short)
    :no_party_qualifies => shows_parts(shown, poll, none, none) and shown.shortage is none
  }
}

pub spec fn shows_parts(
  shown: Publication,
  poll: Poll,
  found: Entitlement?,
  seats: Table?,
) -> Bool {
  shown.name == poll.election.name
    and shown.threshold_percent == poll.election.threshold_percent
    and shown.district_threshold_percent == poll.election.district_threshold_percent
    and shown.vote_per_seat == poll.election.vote_per_seat
    and shown.leader_gets_seat == poll.election.leader_gets_seat
    and shown.total_votes == poll.votes.sum(row => row.sum())
    and shows_if(poll.election.vote_per_seat, shown.total_voters, criteria.total_voters(poll))
    and (shown.outcome is :awarded) == (seats is not none)
    and shows_divisor(shown.overall_divisor, found?.divisor)
    and shown.parties.size == poll.election.parties.size
    and shown.districts.size == poll.election.districts.size
    and (every party, line in shown.parties { shows_party(line, poll, found, seats, party) })
    and (every district, line in shown.districts { shows_district(line, poll, seats, district) })
    and shown.has_ties == marks_a_tie(shown)
}

pub spec fn marks_a_tie(shown: Publication) -> Bool {
  (any line in shown.parties { line.tie is not none }) or any line in shown.districts {
    any entry in line.entries { entry.tie is not none }
  }
}

// A term's figure is there just if the term is in use.
pub spec fn shows_if(is_in_use: Bool, shown: Int?, figure: Int) -> Bool {
  written = shown else return not is_in_use
  is_in_use and written == figure
}

pub spec fn shows_divisor(text: Text?, divisor: Fraction?) -> Bool {
  exact = divisor else return text is none
  text is some(written) and spells(written, exact.top.value(), exact.bottom.value())
}

// Only a party that qualifies has a divisor.
pub spec fn shows_party(
  line: PartyResult,
  poll: Poll,
  found: Entitlement?,
  seats: Table?,
  party: Int,
) -> Bool {
  award = found?.awards.get(party)
  poll.election.parties.get(party) == line.name
    and line.votes == criteria.overall_vote(poll, party)
    and shows_if(poll.election.vote_per_seat, line.voters, criteria.party_voters(poll, party))
    and shows_reached_in(line.reached_in, poll, party)
    and line.qualifies == (found?.qualifies.get(party) else false)
    and shows_minimum(line.minimum_seats, poll, party)
    and line.seats == (award?.seats else 0)
    and line.tie == award?.tie
    and shows_divisor(
      line.divisor,
      if line.qualifies { seats?.party_divisors.get(party) } else { none },
    )
}

pub spec fn shows_reached_in(shown: List<Text>?, poll: Poll, party: Int) -> Bool {
  is_in_use = poll.election.district_threshold_percent is not none
  listed = shown else return not is_in_use
  names = poll.election.districts.map(it => it.name)
  is_in_use and lists_just(listed, names, at => criteria.reached_in(poll, at, party))
}

pub spec fn shows_minimum(shown: Int?, poll: Poll, party: Int) -> Bool {
  shows_if(poll.election.leader_gets_seat, shown, criteria.minimum_seats(poll, party))
}

pub spec fn shows_leaders(shown: List<Text>?, poll: Poll, district: Int) -> Bool {
  listed = shown else return not poll.election.leader_gets_seat
  poll.election.leader_gets_seat
    and lists_just(listed, poll.election.parties, at => criteria.leads(poll, district, at))
}

pub spec fn shows_district(line: DistrictResult, poll: Poll, seats: Table?, district: Int) -> Bool {
  poll.election.districts.get(district) is some(terms)
    and line.name == terms.name
    and line.seats == terms.seats
    and shows_leaders(line.leaders, poll, district)
    and shows_divisor(line.divisor, seats?.district_divisors.get(district))
    and line.entries.size == poll.election.parties.size
    and every party, entry in line.entries {
      entry.party == poll.election.parties[party]
        and entry.votes == poll.votes[district][party]
        and shows_if(
          poll.election.vote_per_seat,
          entry.voters,
          criteria.entry_voters(poll, district, party),
        )
        and entry.seats == seats?.awards.get(district)?.get(party)?.seats
        and entry.tie == seats?.awards.get(district)?.get(party)?.tie
    }
}

pub spec fn shows_shortage(
  shown: ShortageResult,
  poll: Poll,
  entitled: [Award],
  short: [Bool],
) -> Bool {
  (districts, parties) = (poll.election.districts, poll.election.parties)
  shown.seats_to_fill == criteria.seats_needed(poll, short)
    and shown.seats_available == criteria.seats_available(poll, entitled, short)
    and lists_just(shown.districts, districts.map(it => it.name), at => short.get(at) == true)
    and lists_just(shown.parties, parties, at => criteria.has_votes_in(poll, short, at))
}

// The wanted names, once each and in their order.
pub spec fn lists_just(listed: [Text], names: [Text], is_wanted: fn(Int) -> Bool) -> Bool {
  listed == range_list(0, names.size).filter(is_wanted).map(at => names.get(at) else "")
}
