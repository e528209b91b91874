// The votes that an officer enters, under each party's name.
import error
import json { Json }
import ./election { Election }
import ./poll { Votes }

pub data Figures is Json { votes: Map<Text, Votes> }

// An election's parties have distinct names, so this leaves no room for any others.
pub spec fn Figures.fits(self, election: Election) -> Bool {
  @votes.size == election.parties.size and every party in election.parties { @votes.has(party) }
}

// Each party has the figure that was entered under its own name.
spec fn Figures.are(self, votes: [Votes], election: Election) -> Bool {
  votes.size == election.parties.size
    and every at, party in election.parties { @votes.get(party) == votes[at] }
}

// A party can't be left out, since an oversight would then pass for no votes.
pub fn Figures.in_party_order(self, election: Election) -> List<Votes> {
  claim succeeds == @fits(election)
  claim if succeeds { @are(result, election) }

  error.check(
    @votes.size == election.parties.size and election.parties.all(party => @votes.has(party)),
    "votes must name each of the election's parties, and no others",
    code: "wrong_parties",
  )
  election.parties.map(party => @votes[party])
}
