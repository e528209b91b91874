// The form in which an outcome is published. It has all that's needed to check it by hand.
import json { Json }
import ./audit
import ./count { Table }
import ./election { Percent }
import ./entitlement { Entitlement }
import ./explanation { explain }
import ./faithful
import ./poll { Poll }
import ./rounding { Tie }
import ./state { Count }

pub type Verdict = awarded | impossible

// Divisors are text, as in "12.5" or "200/3", since a JSON reader may round a number. An optional
// term and its fields are left out unless it's in use.
pub data Publication {
  id: Text,
  counted_at: Moment,
  name: Text,
  outcome: Verdict,
  explanation: Text,
  has_ties: Bool,
  threshold_percent: Percent,
  district_threshold_percent: Percent?,
  vote_per_seat: Bool = false,
  leader_gets_seat: Bool = false,
  total_votes: Int,
  total_voters: Int?,
  overall_divisor: Text?,
  parties: List<PartyResult>,
  districts: List<DistrictResult>,
  shortage: ShortageResult? = none,
}

pub Publication is Json { omits_defaults = true }

pub data PartyResult {
  name: Text,
  votes: Int,
  voters: Int?,
  reached_in: List<Text>?,
  qualifies: Bool,
  minimum_seats: Int?,
  seats: Int,
  tie: Tie?,
  divisor: Text?,
}

pub data DistrictResult is Json {
  name: Text,
  seats: Int,
  leaders: List<Text>?,
  divisor: Text?,
  entries: List<Entry>,
}

pub data Entry { party: Text, votes: Int, voters: Int? = none, seats: Int?, tie: Tie? }

pub data ShortageResult {
  districts: List<Text>,
  seats_to_fill: Int,
  parties: List<Text>,
  seats_available: Int,
}

pub fn publish(id: Str, saved: Count) -> Publication {
  claim faithful.shows(result, saved.poll, saved.outcome)
  claim result.id == id and result.counted_at == saved.at

  match saved.outcome {
    :awarded(entitlement, seats) => describe(id, saved, entitlement, seats)
    :unplaceable(entitlement, short) => Publication {
      ..describe(id, saved, entitlement, none),
      shortage: describe_shortage(saved.poll, entitlement, short),
    }
    :no_party_qualifies => describe(id, saved, none, none)
  }
}

fn describe(id: Str, saved: Count, entitlement: Entitlement?, seats: Table?) -> Publication {
  claim faithful.shows_parts(result, saved.poll, entitlement, seats) and result.shortage is none
  claim result.id == id and result.counted_at == saved.at

  poll = saved.poll
  minimums = if poll.election.leader_gets_seat { some(audit.minimum_seats(poll)) } else { none }
  leaders = if poll.election.leader_gets_seat { some(audit.leaders(poll)) } else { none }
  parties = List.filled_by(
    poll.election.parties.size,
    party => describe_party(poll, entitlement, seats, party, minimums.map(it => it[party])),
  )
  districts = List.filled_by(poll.votes.size, district => {
    names = leaders.map(it => marked(poll.election.parties, it[district]))
    describe_district(poll, seats, district, names)
  })

  Publication {
    id,
    counted_at: saved.at,
    name: poll.election.name,
    outcome: if seats is none { :impossible } else { :awarded },
    explanation: explain(poll.election, saved.outcome),
    has_ties: parties.any(party => party.tie is not none)
      or districts.any(district => district.entries.any(entry => entry.tie is not none)),
    threshold_percent: poll.election.threshold_percent,
    district_threshold_percent: poll.election.district_threshold_percent,
    vote_per_seat: poll.election.vote_per_seat,
    leader_gets_seat: poll.election.leader_gets_seat,
    total_votes: poll.votes.sum(row => row.sum()),
    total_voters: if poll.election.vote_per_seat { audit.total_voters(poll) } else { none },
    overall_divisor: entitlement.map(it => it.divisor.exact_text()),
    parties,
    districts,
  }
}

fn describe_party(
  poll: Poll,
  entitlement: Entitlement?,
  seats: Table?,
  party: Int,
  minimum_seats: Int?,
) -> PartyResult {
  proved require faithful.shows_minimum(minimum_seats, poll, party)
  claim faithful.shows_party(result, poll, entitlement, seats, party)

  qualifies = entitlement?.qualifies[party] else false
  award = entitlement?.awards[party]
  PartyResult {
    name: poll.election.parties[party],
    votes: poll.party_votes(party),
    voters: if poll.election.vote_per_seat { audit.party_voters(poll, party) } else { none },
    reached_in: poll.election.district_threshold_percent.map(
      _ => marked(district_names(poll), audit.reached_in(poll, party))
    ),
    qualifies,
    minimum_seats,
    seats: award?.seats else 0,
    tie: award?.tie,
    divisor: if qualifies { seats.map(it => it.party_divisors[party].exact_text()) } else { none },
  }
}

fn describe_district(
  poll: Poll,
  seats: Table?,
  district: Int,
  take leaders: List<Text>?,
) -> DistrictResult {
  proved require faithful.shows_leaders(leaders, poll, district)
  claim faithful.shows_district(result, poll, seats, district)

  DistrictResult {
    name: poll.election.districts[district].name,
    seats: poll.election.districts[district].seats,
    leaders,
    divisor: seats.map(it => it.district_divisors[district].exact_text()),
    entries: List.filled_by(poll.election.parties.size, party => {
      award = seats.map(it => it.awards[district][party])
      Entry {
        party: poll.election.parties[party],
        votes: poll.votes[district][party],
        voters: if poll.election.vote_per_seat {
          audit.entry_voters(poll, district, party)
        } else {
          none
        },
        seats: award?.seats,
        tie: award?.tie,
      }
    }),
  }
}

fn describe_shortage(poll: Poll, entitlement: Entitlement, short: [Bool]) -> ShortageResult {
  claim faithful.shows_shortage(result, poll, entitlement.awards, short)

  shortage = audit.shortage(poll, entitlement.awards, short)
  ShortageResult {
    districts: marked(district_names(poll), short),
    seats_to_fill: shortage.needed,
    parties: marked(poll.election.parties, shortage.parties),
    seats_available: shortage.available,
  }
}

fn district_names(poll: Poll) -> List<Text> {
  poll.election.districts.map(district => district.name)
}

fn marked(names: [Text], is_marked: [Bool]) -> List<Text> {
  claim faithful.lists_just(result, names, at => is_marked.get(at) == true)

  var found = List<Text>()
  for at, name in names {
    if is_marked[at] { found.push(name) }
  }

  found
}
