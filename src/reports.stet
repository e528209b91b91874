// What only the office sees of a district's return: who signed it, and who has tried to confirm it.
// No reply here shows a vote.
import error
import json { Json }
import server/http { Request, Staff }
import server/verbs { Verbs }
import ./officers { name_of }
import ./state { DistrictNumber, State, Tally, database }

pub fn add_routes(edit router: http.Router<Text>) {
  router.read("GET /elections/:id/districts/:district/return", signatures)
  router.read("GET /elections/:id/districts/:district/tries", tries)
}

data Signatures is Json { submitted_by: Text, confirmed_by: Text? }

fn signatures(_: Staff<Text>, request: Request, id: Str, district: DistrictNumber) -> Signatures {
  (submitter, confirmer) = database.read(request, state => signers(state, id, district))
  Signatures {
    submitted_by: name_of(submitter),
    confirmed_by: confirmer.map(member_id => name_of(member_id)),
  }
}

pub fn signers(state: State, id: Str, number: DistrictNumber) -> (Text, Text?) {
  sent = error.found(state.returns.get(state.district_key(id, number)))
  (sent.submitted_by, sent.confirmed_by)
}

data OfficersTries { name: Text, tries: Int, misses: Int }
data TriesReply is Json { officers: List<OfficersTries> }

fn tries(_: Staff<Text>, request: Request, id: Str, district: DistrictNumber) -> TriesReply {
  tallies = database.read(request, state => tallies_of(state, id, district))
  TriesReply {
    officers: tallies.map(((member_id, tally)) => {
      OfficersTries { name: name_of(member_id), tries: tally.tries, misses: tally.misses }
    }),
  }
}

pub fn tallies_of(state: State, id: Str, number: DistrictNumber) -> List<(Text, Tally)> {
  state.tallies_in(state.district_key(id, number))
}
