// Worked cases for the optional terms, as they're published. The districts are City and Vale, and
// the parties are Red, Blue and Green, though here they're called D0, P0 and so on.
import ./poll { Votes }
import ./publication { Publication }
import ./samples { poll_of, published }

fn Publication.party_seats(self) -> List<Int> { @parties.map(party => party.seats) }

fn Publication.qualifying(self) -> List<Bool> { @parties.map(party => party.qualifies) }

fn Publication.party_voters(self) -> List<Int> { @parties.filter_map(party => party.voters) }

fn Publication.reached_in(self) -> List<List<Text>> {
  @parties.filter_map(party => party.reached_in)
}

fn Publication.entries(self) -> List<List<Int>> {
  @districts.map(district => district.entries.filter_map(entry => entry.seats))
}

test "with a vote for each seat, voters divide the seats, and votes place them" {
  votes: List<List<Votes>> = [[3_603, 2_400], [201, 1_800]]
  found = published(poll_of([6, 2], votes, vote_per_seat: true))
  expect found.districts.map(district => district.entries.filter_map(entry => entry.voters))
    == [[601, 400], [101, 900]]
  expect found.party_voters() == [702, 1_300] and found.total_voters == 2_002
  expect found.parties.map(party => party.votes) == [3_804, 4_200] and found.total_votes == 8_004
  expect found.party_seats() == [3, 5] and found.entries() == [[3, 3], [0, 2]]
  expect found.vote_per_seat and not found.has_ties

  plain = published(poll_of([6, 2], votes))
  expect plain.party_seats() == [4, 4] and plain.entries() == [[4, 2], [0, 2]]
  expect not plain.has_ties
}

const green_in_vale: List<List<Votes>> = [[3_600, 2_400, 0], [600, 800, 600]]

test "the threshold is then a share of the voters" {
  found = published(poll_of([6, 2], green_in_vale, 15, vote_per_seat: true))
  expect found.party_voters() == [900, 800, 300] and found.qualifying() == [true, true, true]
  expect found.party_seats() == [4, 3, 1] and found.entries() == [[4, 2, 0], [0, 1, 1]]
  expect not found.has_ties
}

test "a party with votes but no voters doesn't qualify" {
  found = published(poll_of([3], [[1, 2]], vote_per_seat: true))
  expect found.party_voters() == [0, 1] and found.qualifying() == [false, true]

  nobody = published(poll_of([3], [[1, 1]], vote_per_seat: true))
  expect nobody.outcome == :impossible and nobody.party_voters() == [0, 0]
  expect nobody.total_voters == 0
}

test "a party qualifies everywhere at exactly the threshold in one district" {
  found = published(poll_of([6, 2], green_in_vale, 20, 30, vote_per_seat: true))
  expect found.district_threshold_percent == 30
  expect found.reached_in() == [["D0", "D1"], ["D0", "D1"], ["D1"]]
  expect found.party_seats() == [4, 3, 1] and found.entries() == [[4, 2, 0], [0, 1, 1]]
  expect not found.has_ties

  missed = published(poll_of([6, 2], green_in_vale, 20, 30.01, vote_per_seat: true))
  expect missed.reached_in()[2].is_empty() and missed.qualifying() == [true, true, false]
  expect missed.party_seats() == [4, 4, 0] and missed.entries() == [[3, 3, 0], [1, 1, 0]]
  expect not missed.has_ties
}

test "a district threshold of 0 still takes a vote, and no threshold makes up for having no voters" {
  votes: List<List<Votes>> = [[90, 1, 0, 0], [60, 0, 2, 0], [0, 0, 0, 0]]
  found = published(poll_of([3, 3, 1], votes, 50, 0, vote_per_seat: true))
  expect found.reached_in() == [["D0", "D1"], ["D0"], ["D1"], []]
  expect found.qualifying() == [true, false, true, false] and found.outcome == :impossible
}
