// What an election's terms make of the votes, before any seats are divided.
import ./election { Percent }
import ./grid { Grid }
import ./poll { Poll }

// Where each party stands as the count begins. Both of its steps work from this.
pub data Standing {
  support: List<Int>,
  qualifies: List<Bool>,
  counted_votes: List<List<Int>>,  // by district, and then party
  minimums: List<List<Int>>,       // the seats that are promised, likewise
}

pub fn Standing.new(poll: Poll) -> Standing {
  support = overall_support(poll)
  qualifies = qualifying(poll, support)
  counted_votes = votes_that_count(poll, qualifies)
  minimums = counted_votes.map(row => promised_seats(poll, row))
  Standing { support, qualifies, counted_votes, minimums }
}

pub fn Standing.new_grid(self) -> Grid { Grid(@counted_votes, @minimums) }

// What counts for each party overall, which is its voters if each had a vote for every seat, and
// otherwise its votes.
fn overall_support(poll: Poll) -> List<Int> {
  List.filled_by(poll.election.parties.size, party => {
    if poll.election.vote_per_seat { voters(poll, party) } else { poll.party_votes(party) }
  })
}

fn voters(poll: Poll, party: Int) -> Int {
  var total = 0
  for district, seats in poll.district_seats() {
    total += (poll.votes[district][party] + seats / 2) / seats
  }

  total
}

fn qualifying(poll: Poll, totals: [Int]) -> List<Bool> {
  List.filled_by(totals.size, party => {
    reaches(poll.election.threshold_percent, totals[party], totals.sum())
      or (totals[party] > 0 and is_strong_somewhere(poll, party))
  })
}

fn is_strong_somewhere(poll: Poll, party: Int) -> Bool {
  threshold = poll.election.district_threshold_percent else return false
  poll.votes.any(row => reaches(threshold, row[party], row.sum()))
}

fn reaches(threshold: Percent, part: Int, whole: Int) -> Bool {
  part > 0 and part * 10_000 >= threshold.units * whole
}

// The votes that can win seats, which leaves out those for parties that don't qualify.
fn votes_that_count(poll: Poll, qualifies: [Bool]) -> List<List<Int>> {
  poll.votes.map(row => List.filled_by(row.size, party => if qualifies[party] {
    row[party]
  } else {
    0
  }))
}

// Each party's minimum in one district: a seat for its sole leader, if the election promises that.
fn promised_seats(poll: Poll, counted_votes: [Int]) -> List<Int> {
  var minimums = List.filled(counted_votes.size, 0)
  if not poll.election.leader_gets_seat { return minimums }
  party = counted_votes.find_max_by(votes => votes) else panic("an election has a party")
  most = counted_votes[party]
  if most > 0 and counted_votes.count(votes => votes == most) == 1 { minimums[party] = 1 }
  minimums
}
