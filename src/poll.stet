// An election with its opened votes, which is all that a count depends on.
import ./election { Election }

pub type Votes = Int where 0 <= it <= 1_000_000_000

// The votes are by district, and then party.
pub data Poll { election: Election, votes: List<List<Votes>> }
  where votes.size == election.districts.size, votes.all(row => row.size == election.parties.size)

pub fn Poll.party_votes(self, party: Int) -> Int { @votes.sum(row => row[party]) }

pub fn Poll.district_seats(self) -> List<Int> {
  @election.districts.map(district => district.seats)
}
