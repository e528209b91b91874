// The first half of the check in by_hand.stet. From a publication alone, a member of the public
// works out each party's standing: its voters, whether it qualifies, and what it's promised.
import ./criteria { per_seat }
import ./faithful { lists_just, shows_if }
import ./poll { Poll }
import ./publication { Publication }

pub spec fn standings_check_out(shown: Publication) -> Bool {
  shown.total_votes == shown.districts.sum(district => district.entries.sum(entry => entry.votes))
    and shows_if(shown.vote_per_seat, shown.total_voters, shown.parties.sum(it => it.voters else 0))
    and (every party in 0..shown.parties.size { party_stands(shown, party) })
    and every district in 0..shown.districts.size { district_stands(shown, district) }
}

spec fn party_stands(shown: Publication, at: Int) -> Bool {
  party = shown.parties.get(at) else return false
  voters = shown.districts.sum(district => district.entries.get(at)?.voters else 0)
  total = shown.total_voters else shown.total_votes
  party.votes == shown.districts.sum(district => district.entries.get(at)?.votes else 0)
    and shows_if(shown.vote_per_seat, party.voters, voters)
    and reached_in_checks_out(shown, at)
    and party.qualifies
      == (support(shown, at) > 0
        and (support(shown, at) * 10_000 >= shown.threshold_percent.units * total
          or any district in 0..shown.districts.size { reached_in(shown, district, at) }))
    and shows_if(shown.leader_gets_seat, party.minimum_seats, minimum_seats(shown, at))
}

spec fn reached_in_checks_out(shown: Publication, party: Int) -> Bool {
  listed = shown.parties.get(party)?.reached_in else return shown.district_threshold_percent is none
  lists_just(listed, shown.districts.map(it => it.name), at => reached_in(shown, at, party))
}

spec fn district_stands(shown: Publication, at: Int) -> Bool {
  district = shown.districts.get(at) else return false
  leaders_check_out(shown, at) and every entry in district.entries {
    shows_if(shown.vote_per_seat, entry.voters, per_seat(entry.votes, district.seats))
  }
}

spec fn leaders_check_out(shown: Publication, district: Int) -> Bool {
  listed = shown.districts.get(district)?.leaders else return not shown.leader_gets_seat
  lists_just(listed, shown.parties.map(it => it.name), at => leads(shown, district, at))
}

pub spec fn support(shown: Publication, at: Int) -> Int {
  party = shown.parties.get(at) else return 0
  party.voters else party.votes
}

spec fn votes_at(shown: Publication, district: Int, party: Int) -> Int {
  shown.districts.get(district)?.entries.get(party)?.votes else 0
}

spec fn reached_in(shown: Publication, district: Int, party: Int) -> Bool {
  threshold = shown.district_threshold_percent else return false
  line = shown.districts.get(district) else return false
  votes_at(shown, district, party) > 0
    and votes_at(shown, district, party) * 10_000
      >= threshold.units * line.entries.sum(entry => entry.votes)
}

spec fn leads(shown: Publication, district: Int, party: Int) -> Bool {
  shown.parties.get(party)?.qualifies == true
    and votes_at(shown, district, party) > 0
    and every rival, line in shown.parties {
      not line.qualifies or votes_at(shown, district, rival) <= votes_at(shown, district, party)
    }
}

pub spec fn promised(shown: Publication, district: Int, party: Int) -> Int {
  is_sole_leader = leads(shown, district, party)
    and every rival in 0..shown.parties.size { rival == party or not leads(shown, district, rival) }

  if shown.leader_gets_seat and is_sole_leader { 1 } else { 0 }
}

pub spec fn minimum_seats(shown: Publication, party: Int) -> Int {
  range_list(0, shown.districts.size).sum(district => promised(shown, district, party))
}

// The part of a faithful publication that's the same whatever the outcome, and is all that the
// proofs below need.
pub spec fn shows_standing(shown: Publication, poll: Poll) -> Bool {
  terms = poll.election
  shown.threshold_percent == terms.threshold_percent
    and shown.district_threshold_percent == terms.district_threshold_percent
    and shown.vote_per_seat == terms.vote_per_seat
    and shown.leader_gets_seat == terms.leader_gets_seat
    and shown.total_votes == poll.votes.sum(row => row.sum())
    and shows_if(terms.vote_per_seat, shown.total_voters, criteria.total_voters(poll))
    and shown.parties.size == terms.parties.size
    and shown.districts.size == terms.districts.size
    and (every party, line in shown.parties {
      line.name == terms.parties[party]
        and line.votes == criteria.overall_vote(poll, party)
        and shows_if(terms.vote_per_seat, line.voters, criteria.party_voters(poll, party))
        and faithful.shows_reached_in(line.reached_in, poll, party)
        and line.qualifies == criteria.qualifies(poll, party)
        and faithful.shows_minimum(line.minimum_seats, poll, party)
    })
    and every district, line in shown.districts {
      line.name == terms.districts[district].name
        and line.seats == terms.districts[district].seats
        and faithful.shows_leaders(line.leaders, poll, district)
        and line.entries.size == terms.parties.size
        and every party, entry in line.entries {
          entry.votes == poll.votes[district][party]
            and shows_if(
              terms.vote_per_seat,
              entry.voters,
              criteria.entry_voters(poll, district, party),
            )
        }
    }
}

pub proof fn every_standing_checks_out(shown: Publication, poll: Poll) {
  require shows_standing(shown, poll)
  claim standings_check_out(shown)

  prove every district in 0..shown.districts.size {
    shown.districts[district].entries.sum(entry => entry.votes) == poll.votes[district].sum()
  }

  prove every party in 0..shown.parties.size { party_stands(shown, party) } by {
    a_party_stands(shown, poll, party)
  }

  prove every district in 0..shown.districts.size { district_stands(shown, district) } by {
    a_district_stands(shown, poll, district)
  }
}

proof fn a_party_stands(shown: Publication, poll: Poll, at: Int) {
  require shows_standing(shown, poll), 0 <= at < shown.parties.size
  claim party_stands(shown, at)

  prove every district in 0..shown.districts.size {
    reached_in(shown, district, at) == criteria.reached_in(poll, district, at)
  } by {
    prove shown.districts[district].entries.sum(entry => entry.votes) == poll.votes[district].sum()
  }

  prove shown.districts.sum(district => district.entries.get(at)?.votes else 0)
    == criteria.overall_vote(poll, at)
  prove if shown.vote_per_seat {
    shown.districts.sum(district => district.entries.get(at)?.voters else 0)
      == criteria.party_voters(poll, at)
  }

  prove shown.districts.map(it => it.name) == poll.election.districts.map(it => it.name)
  prove reached_in_checks_out(shown, at)
  prove support(shown, at) == criteria.support(poll, at)

  same_minimum(shown, poll, at)
}

proof fn a_district_stands(shown: Publication, poll: Poll, at: Int) {
  require shows_standing(shown, poll), 0 <= at < shown.districts.size
  claim district_stands(shown, at)

  same_leaders(shown, poll, at)
  prove shown.parties.map(it => it.name) == poll.election.parties
}

proof fn same_leaders(shown: Publication, poll: Poll, district: Int) {
  require shows_standing(shown, poll), 0 <= district < shown.districts.size
  claim every party in 0..shown.parties.size {
    leads(shown, district, party) == criteria.leads(poll, district, party)
  }

  prove every party in 0..shown.parties.size {
    votes_at(shown, district, party) == criteria.votes_at(poll, district, party)
  }
}

pub proof fn same_promise(shown: Publication, poll: Poll, district: Int, party: Int) {
  require shows_standing(shown, poll)
  require 0 <= district < shown.districts.size, 0 <= party < shown.parties.size
  claim promised(shown, district, party) == criteria.promised(poll, district, party)

  same_leaders(shown, poll, district)
}

pub proof fn same_minimum(shown: Publication, poll: Poll, party: Int) {
  require shows_standing(shown, poll), 0 <= party < shown.parties.size
  claim minimum_seats(shown, party) == criteria.minimum_seats(poll, party)

  prove every district in 0..shown.districts.size {
    promised(shown, district, party) == criteria.promised(poll, district, party)
  } by {
    same_promise(shown, poll, district, party)
  }
}
