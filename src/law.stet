// What an election's terms make of the votes, before any seats are divided.
import ./election { Percent }
import ./grid { Promise }
import ./poll { Poll }

// What counts for each party overall, which is its voters if each had a vote for every seat, and
// otherwise its votes.
pub fn support(poll: Poll) -> List<Int> {
  List.filled_by(poll.election.parties.size, party => {
    if poll.election.vote_per_seat { voters(poll, party) } else { poll.party_votes(party) }
  })
}

fn voters(poll: Poll, party: Int) -> Int {
  var total = 0
  for district, seats in poll.district_seats() {
    total += (poll.votes[district][party] + seats / 2) / seats
  }

  total
}

pub fn qualifying(poll: Poll) -> List<Bool> {
  totals = support(poll)
  List.filled_by(totals.size, party => {
    reaches(poll.election.threshold_percent, totals[party], totals.sum())
      or (totals[party] > 0 and is_strong_somewhere(poll, party))
  })
}

fn is_strong_somewhere(poll: Poll, party: Int) -> Bool {
  threshold = poll.election.district_threshold_percent else return false
  poll.votes.any(row => reaches(threshold, row[party], row.sum()))
}

fn reaches(threshold: Percent, part: Int, whole: Int) -> Bool {
  part > 0 and part * 10_000 >= threshold.units * whole
}

// The votes that can win seats, which leaves out those for parties that don't qualify.
pub fn counted_votes(poll: Poll, qualifies: [Bool]) -> List<List<Int>> {
  poll.votes.map(row => List.filled_by(row.size, party => if qualifies[party] {
    row[party]
  } else {
    0
  }))
}

// A seat for each district's sole leader, if the election promises that.
pub fn promised_seats(poll: Poll, qualifies: [Bool]) -> List<Promise> {
  var promised = List<Promise>()
  if not poll.election.leader_gets_seat { return promised }
  for district, row in counted_votes(poll, qualifies) {
    party = row.find_max_by(votes => votes) else panic("an election has a party")
    if row[party] > 0 and row.count(votes => votes == row[party]) == 1 {
      promised.push(Promise { district, party })
    }
  }

  promised
}
