// The routes by which a district's votes come in. No reply here shows a vote.
import error
import json { Json }
import server/http { Anyone, Request, Response, SignedIn, Staff }
import server/verbs { Verbs }
import ./access
import ./election { Election }
import ./officers { name_of }
import ./poll { Votes }
import ./state { DistrictKey, Return, State, database, max_tries, seal }

pub fn add_routes(edit router: http.Router<Text>) {
  router.read("GET /elections/:id/districts", progress)
  router.read("GET /elections/:id/districts/:district/return", signatures)
  router.read("GET /elections/:id/districts/:district/tries", tries)
  router.write("PUT /elections/:id/districts/:district/return", submit)
  router.write("POST /elections/:id/districts/:district/confirmation", confirm)
  router.write("DELETE /elections/:id/districts/:district/return", send_back)
}

type Status = missing | submitted | locked | confirmed
data DistrictStatus is Json { number: Int, name: Text, status: Status }
data Progress is Json { districts: List<DistrictStatus> }

fn status_of(state: State, key: DistrictKey) -> Status {
  sent = state.returns.get(key) else return :missing
  if sent.is_confirmed() {
    :confirmed
  } else if sent.tries == max_tries {
    :locked
  } else {
    :submitted
  }
}

fn progress(_: Anyone, request: Request, id: Str) -> Progress {
  database.read(request, state => {
    districts = error.found(state.elections.get(id)).districts
    Progress {
      districts: List.filled_by(districts.size, at => {
        DistrictStatus {
          number: at + 1,
          name: districts[at].name,
          status: status_of(state, (id, at)),
        }
      }),
    }
  })
}

data Signatures is Json { submitted_by: Text, confirmed_by: Text? }

fn signatures(_: Staff<Text>, request: Request, id: Str, district: Int) -> Signatures {
  sent = database.read(request, state => {
    error.found(state.returns.get(state.district_key(id, district)))
  })

  Signatures {
    submitted_by: name_of(sent.submitted_by),
    confirmed_by: sent.confirmed_by.map(member_id => name_of(member_id)),
  }
}

data OfficersTries { name: Text, tries: Int, misses: Int }
data TriesReply is Json { officers: List<OfficersTries> }

fn tries(_: Staff<Text>, request: Request, id: Str, district: Int) -> TriesReply {
  tallies = database.read(request, state => {
    state.tallies.all().under(state.district_key(id, district)).to_list()
  })

  TriesReply {
    officers: tallies.map((((_, _, member_id), tally)) => {
      OfficersTries { name: name_of(member_id), tries: tally.tries, misses: tally.misses }
    }),
  }
}

data Figures is Json { votes: Map<Text, Votes> }

// A party can't be left out, since an oversight would then pass for no votes.
fn Figures.in_party_order(self, election: Election) -> List<Votes> {
  votes = election.parties.filter_map(party => @votes.get(party))
  error.check(
    votes.size == election.parties.size and @votes.size == votes.size,
    "votes must name each of the election's parties, and no others",
    code: "wrong_parties",
  )
  votes
}

fn already_confirmed() -> error.Error {
  error.conflict("the district's return is already confirmed", code: "already_confirmed")
}

// This replaces a return that hasn't been confirmed.
fn submit(
  caller: SignedIn<Text>,
  request: Request,
  id: Str,
  district: Int,
  figures: Figures,
) -> Response {
  database.write(request, caller, (state, tx) => {
    key = access.officers_district(state, tx.user_id, id, district)
    votes = figures.in_party_order(error.found(state.elections.get(id)))
    if status_of(state, key) is :confirmed { fail already_confirmed() }
    state.returns.put(key, Return { votes: seal(id, votes), submitted_by: tx.user_id })
    http.empty(204)
  })
}

// The store saves nothing for a refusal, so a wrong try is saved under this status, and only then
// refused. It's one write, so nobody learns the answer to a try that wasn't spent.
const saved_as_wrong = 202

fn confirm(
  caller: SignedIn<Text>,
  request: Request,
  id: Str,
  district: Int,
  figures: Figures,
) -> Response {
  saved = database.write(request, caller, (state, tx) => {
    matches = try_to_confirm(edit state, tx.user_id, id, district, figures)
    http.empty(if matches { 204 } else { saved_as_wrong })
  })

  if saved.status == saved_as_wrong {
    fail error.conflict("these figures differ from the submitted ones", code: "figures_differ")
  }

  saved
}

// Spends one of the return's tries, and returns whether that confirmed it. The second officer
// enters the figures again, so they needn't see the sealed ones, and can't confirm a return that
// was replaced in the meantime.
fn try_to_confirm(edit state: State, user: Str, id: Str, district: Int, figures: Figures) -> Bool {
  key = access.officers_district(state, user, id, district)
  votes = figures.in_party_order(error.found(state.elections.get(id)))
  sent = state.returns.get(key)
    else fail error.conflict("no return has been submitted", code: "not_submitted")
  if sent.is_confirmed() { fail already_confirmed() }
  if sent.submitted_by == user {
    fail error.forbidden("a second officer has to confirm it", code: "own_return")
  }

  if not state.is_officer(key, sent.submitted_by) {
    fail error.conflict(
      "the officer who submitted it has been dismissed",
      code: "submitter_dismissed",
    )
  }

  if sent.tries == max_tries {
    fail error.conflict(
      "too many tries have differed, so it has to be submitted again",
      code: "locked",
    )
  }

  matches = sent.votes == seal(id, votes)
  confirmed_by: Text? = if matches { user } else { none }
  state.returns.put(key, Return { ..sent, confirmed_by, tries: sent.tries + 1 })

  var tally = state.tally(key, user)
  tally.tries += 1
  if not matches { tally.misses += 1 }
  state.tallies.put((key.0, key.1, user), tally)
  matches
}

// The office discards a return unseen, so that the district can correct it.
fn send_back(office: Staff<Text>, request: Request, id: Str, district: Int) -> Response {
  database.write(request, office, (state, _) => {
    key = state.district_key(id, district)
    access.require_uncounted(state, id)
    if not state.returns.has(key) { fail error.not_found() }
    state.returns.remove(key)
    http.empty(204)
  })
}
