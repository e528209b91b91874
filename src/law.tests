// Worked cases for the optional terms, as they're published. The districts are City and Vale, and
// the parties are Red, Blue and Green, though here they're called D0, P0 and so on.
import ./poll { Votes }
import ./publication { Publication, ShortageResult }
import ./rounding { Tie }
import ./samples { poll_of, published }

fn Publication.party_seats(self) -> List<Int> { @parties.map(party => party.seats) }

fn Publication.qualifying(self) -> List<Bool> { @parties.map(party => party.qualifies) }

fn Publication.party_voters(self) -> List<Int> { @parties.filter_map(party => party.voters) }

fn Publication.reached_in(self) -> List<List<Text>> {
  @parties.filter_map(party => party.reached_in)
}

fn Publication.leaders(self) -> List<List<Text>> {
  @districts.filter_map(district => district.leaders)
}

fn Publication.minimums(self) -> List<Int> { @parties.filter_map(party => party.minimum_seats) }

fn Publication.entries(self) -> List<List<Int>> {
  @districts.map(district => district.entries.filter_map(entry => entry.seats))
}

test "with a vote for each seat, voters divide the seats, and votes place them" {
  votes: List<List<Votes>> = [[3_603, 2_400], [201, 1_800]]
  found = published(poll_of([6, 2], votes, vote_per_seat: true))
  expect found.districts.map(district => district.entries.filter_map(entry => entry.voters))
    == [[601, 400], [101, 900]]
  expect found.party_voters() == [702, 1_300] and found.total_voters == 2_002
  expect found.parties.map(party => party.votes) == [3_804, 4_200] and found.total_votes == 8_004
  expect found.party_seats() == [3, 5] and found.entries() == [[3, 3], [0, 2]]
  expect found.vote_per_seat and not found.has_ties

  plain = published(poll_of([6, 2], votes))
  expect plain.party_seats() == [4, 4] and plain.entries() == [[4, 2], [0, 2]]
  expect not plain.has_ties
}

const green_in_vale: List<List<Votes>> = [[3_600, 2_400, 0], [600, 800, 600]]

test "with a vote for each seat, the threshold is a share of the voters" {
  found = published(poll_of([6, 2], green_in_vale, 15, vote_per_seat: true))
  expect found.party_voters() == [900, 800, 300] and found.qualifying() == [true, true, true]
  expect found.party_seats() == [4, 3, 1] and found.entries() == [[4, 2, 0], [0, 1, 1]]
  expect not found.has_ties
}

test "a party with votes but no voters doesn't qualify" {
  found = published(poll_of([3], [[1, 2]], vote_per_seat: true))
  expect found.party_voters() == [0, 1] and found.qualifying() == [false, true]

  nobody = published(poll_of([3], [[1, 1]], vote_per_seat: true))
  expect nobody.outcome == :impossible and nobody.party_voters() == [0, 0]
  expect nobody.total_voters == 0
}

test "a party qualifies everywhere at exactly the threshold in one district" {
  found = published(poll_of([6, 2], green_in_vale, 20, 30, vote_per_seat: true))
  expect found.district_threshold_percent == 30
  expect found.reached_in() == [["D0", "D1"], ["D0", "D1"], ["D1"]]
  expect found.party_seats() == [4, 3, 1] and found.entries() == [[4, 2, 0], [0, 1, 1]]
  expect not found.has_ties

  missed = published(poll_of([6, 2], green_in_vale, 20, 30.01, vote_per_seat: true))
  expect missed.reached_in()[2].is_empty() and missed.qualifying() == [true, true, false]
  expect missed.party_seats() == [4, 4, 0] and missed.entries() == [[3, 3, 0], [1, 1, 0]]
  expect not missed.has_ties
}

test "a district threshold of 0 still takes a vote, and no threshold makes up for having no voters" {
  votes: List<List<Votes>> = [[90, 1, 0, 0], [60, 0, 2, 0], [0, 0, 0, 0]]
  found = published(poll_of([3, 3, 1], votes, 50, 0, vote_per_seat: true))
  expect found.reached_in() == [["D0", "D1"], ["D0"], ["D1"], []]
  expect found.qualifying() == [true, false, true, false] and found.outcome == :impossible
}

test "a sole leader gets a seat in its district" {
  votes: List<List<Votes>> = [[2_600, 1_400], [520, 480]]
  plain = published(poll_of([4, 1], votes))
  expect plain.party_seats() == [3, 2] and plain.entries() == [[3, 1], [0, 1]]

  found = published(poll_of([4, 1], votes, leader_gets_seat: true))
  expect found.leader_gets_seat
    and found.leaders() == [["P0"], ["P0"]]
    and found.minimums() == [2, 0]
  expect found.party_seats() == [3, 2] and found.entries() == [[2, 2], [1, 0]]
  expect not plain.has_ties and not found.has_ties
}

test "a party is entitled to at least its promised seats, and the assembly doesn't grow" {
  votes: List<List<Votes>> = [[2_600, 1_400, 0], [100, 150, 300]]
  expect published(poll_of([4, 1], votes)).party_seats() == [3, 2, 0]

  found = published(poll_of([4, 1], votes, leader_gets_seat: true))
  expect found.minimums() == [1, 0, 1] and found.party_seats() == [3, 1, 1]
  expect found.entries() == [[3, 1, 0], [0, 0, 1]] and not found.has_ties
}

test "promised seats may give a party more than a larger one, and even the whole assembly" {
  found = published(poll_of([1, 1], [[10, 9, 0], [0, 9, 10]], leader_gets_seat: true))
  expect found.party_seats() == [1, 0, 1] and not found.has_ties
}

test "only a qualifying party leads, and a shared lead promises nothing and is no tie" {
  found =
    published(poll_of([4, 1], [[2_600, 1_400, 0], [300, 300, 400]], 10, leader_gets_seat: true))
  expect found.qualifying() == [true, true, false] and found.leaders() == [["P0"], ["P0", "P1"]]
  expect found.minimums() == [1, 0, 0] and found.party_seats() == [3, 2, 0]
  expect found.entries() == [[3, 1, 0], [0, 1, 0]] and not found.has_ties
}

test "an exact half is no tie if rounding it down would break a promise" {
  found = published(poll_of([3, 1], [[300, 300, 0], [0, 0, 100]], leader_gets_seat: true))
  expect found.overall_divisor == "200" and found.party_seats() == [2, 1, 1]
  expect found.parties.map(party => party.tie) == [some(Tie.won), some(Tie.lost), none]
  expect found.entries() == [[2, 1, 0], [0, 0, 1]] and found.has_ties
  expect found.districts.all(district => district.entries.all(entry => entry.tie is none))
}

test "a promise can make a table impossible, and the shortage leaves out promised seats" {
  votes: List<List<Votes>> = [[3_000, 1_000, 0], [800, 0, 700]]
  plain = published(poll_of([4, 1], votes))
  expect plain.party_seats() == [3, 1, 1] and plain.entries() == [[3, 1, 0], [0, 0, 1]]

  found = published(poll_of([4, 1], votes, leader_gets_seat: true))
  expect found.outcome == :impossible and found.party_seats() == [3, 1, 1]
  expect found.shortage == ShortageResult {
    districts: ["D0"],
    seats_to_fill: 3,
    parties: ["P0", "P1"],
    seats_available: 2,
  }

  expect found.leaders() == [["P0"], ["P0"]] and found.minimums() == [2, 0, 0]
  expect not plain.has_ties and not found.has_ties
}

test "nobody leads where no qualifying party has a vote" {
  short = published(poll_of([1, 1], [[99, 0], [0, 1]], 5, leader_gets_seat: true))
  expect short.outcome == :impossible and short.leaders() == [["P0"], []]

  nobody = published(poll_of([1], [[2, 1]], 100, leader_gets_seat: true))
  expect nobody.leaders() == [List<Text>()] and nobody.minimums() == [0, 0]
}
