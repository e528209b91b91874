// Polls and grids for the tests of the count.
import ./audit
import ./election { District, Election, Percent }
import ./grid { Grid }
import ./poll { Poll, Votes }
import ./publication { Publication, publish }
import ./state { Count }

pub fn poll_of(
  seats: [Int],
  take votes: List<List<Votes>>,
  threshold_percent: Percent = 0,
  district_threshold_percent: Percent? = none,
  vote_per_seat: Bool = false,
  leader_gets_seat: Bool = false,
) -> Poll {
  election = Election {
    name: "Assembly",
    closes_at: Moment.epoch(),
    threshold_percent,
    district_threshold_percent,
    vote_per_seat,
    leader_gets_seat,
    districts: List.filled_by(seats.size, at => District { name: "D{at}", seats: seats[at] }),
    parties: List.filled_by(votes[0].size, at => "P{at}"),
  }

  Poll { election, votes }
}

// `promised` has the district and the party of each promised seat.
pub fn grid_of(take votes: List<List<Int>>, promised: [(Int, Int)] = []) -> Grid {
  var minimums = votes.map(row => row.map(_ => 0))
  for (district, party) in promised { minimums[district][party] = 1 }
  Grid(votes, minimums)
}

pub fn published(poll: Poll) -> Publication {
  publish("e", Count { at: Moment.epoch(), poll, outcome: audit.audited_count(poll).outcome })
}

pub fn with_leaders(poll: Poll, leader_gets_seat: Bool) -> Poll {
  Poll { ..poll, election: Election { ..poll.election, leader_gets_seat } }
}

// The models' own reading of which entries are promised a seat. `counted` has no votes for the
// parties that don't qualify.
pub fn promised_by(terms: Election, counted: [List<Int>]) -> List<List<Int>> {
  counted.map(row => row.map(votes => {
    is_sole_leader = votes > 0 and row.count(rival => rival >= votes) == 1
    if terms.leader_gets_seat and is_sole_leader { 1 } else { 0 }
  }))
}

// The same, where every party with votes qualifies.
pub fn promised_with_no_threshold(poll: Poll) -> List<List<Int>> {
  promised_by(poll.election, poll.votes.map(row => row.map(votes => Int(votes))))
}
