// Polls for the tests of the count.
import ./election { District, Election, Percent }
import ./poll { Poll, Votes }

pub fn poll_of(
  seats: [Int],
  take votes: List<List<Votes>>,
  threshold_percent: Percent = 0,
) -> Poll {
  election = Election {
    name: "Assembly",
    closes_at: Moment.epoch(),
    threshold_percent,
    districts: List.filled_by(seats.size, at => District { name: "D{at}", seats: seats[at] }),
    parties: List.filled_by(votes[0].size, at => "P{at}"),
  }

  Poll { election, votes }
}
