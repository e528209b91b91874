// The three writes to a district's return: submitting, confirming and discarding it. No reply here
// shows a vote.
import error
import server/http { Request, Response, SignedIn, Staff }
import server/verbs { Verbs }
import ./access
import ./figures { Figures }
import ./state {
  DistrictKey, DistrictNumber, Return, State, database, key_of, max_tries, officer_key, seal,
}

pub fn add_routes(edit router: http.Router<Text>) {
  router.write("DELETE /elections/:id/districts/:district/return", discard)

  // The library would otherwise tell whether a request under a used key has the same figures.
  router.with(http.Options { sensitive: true }, group => {
    group.write("PUT /elections/:id/districts/:district/return", submit)
    group.write("POST /elections/:id/districts/:district/confirmation", confirm)
  })
}

// Makes the write of a request that has figures. Any figures under a used key get `already_done`.
fn write_figures(
  request: Request,
  caller: SignedIn<Text>,
  change: pure fn(edit State, Str) -> Response fails error.Error,
) -> Response {
  database.write(request, caller, (state, tx) => change(edit state, tx.user_id)) catch refusal {
    // A key that an earlier release saved matches no sensitive request, not even an exact repeat,
    // so the library takes it for another request's.
    if refusal.server_kind() is not :key_reused { fail refusal }
    fail error.new_with_cause(409, "this key was already used", :key_conflict, code: "already_done")
  }
}

fn already_confirmed() -> error.Error {
  error.conflict("the district's return is already confirmed", code: "already_confirmed")
}

fn submit(
  caller: SignedIn<Text>,
  request: Request,
  id: Str,
  district: DistrictNumber,
  figures: Figures,
) -> Response {
  write_figures(request, caller, (state, user) => {
    save_return(edit state, user, id, district, figures)
    http.empty(204)
  })
}

// The user is an officer of the district, and has entered a figure for each party in time.
spec fn may_enter(state: State, user: Str, key: DistrictKey, figures: Figures) -> Bool {
  (id, district) = key
  state.elections.row(id) is some(election)
    and 0 <= district < election.districts.size
    and state.officers.row(officer_key(key, user)) is not none
    and state.counts.row(id) is none
    and figures.fits(election)
}

spec fn holds(state: State, key: DistrictKey, figures: Figures) -> Bool {
  (id, _) = key
  state.elections.row(id) is some(election)
    and state.returns.row(key) is some(sent)
    and figures.in_party_order(election) returns votes
    and sent.votes == seal(id, votes)
}

// This replaces a return that hasn't been confirmed.
pub fn save_return(
  edit state: State,
  user: Str,
  id: Str,
  number: DistrictNumber,
  figures: Figures,
) {
  spec asked = key_of(id, number)
  claim succeeds
    == (may_enter(old state, user, asked, figures)
      and (old state).returns.row(asked)?.confirmed_by is none)
  claim if succeeds {
    state.returns.differs_only_at(old state.returns, asked)
      and holds(state, asked, figures)
      and state.returns.row(asked)?.tries == 0
      and not state.is_before_extension(asked)
  }

  key = access.officers_district(state, user, id, number)
  election = error.found(state.elections.get(id))
  votes = figures.in_party_order(election)
  if state.returns.get(key) is some(sent) and sent.is_confirmed() { fail already_confirmed() }
  state.returns.put(key, Return {
    votes: seal(id, votes),
    submitted_by: user,
    extensions_before: election.extensions,
  })
}

// The store saves nothing for a refusal, so a wrong try is saved under this status, and only then
// refused. It's one write, so nobody learns the answer to a try that wasn't spent.
const saved_as_wrong = 202

fn confirm(
  caller: SignedIn<Text>,
  request: Request,
  id: Str,
  district: DistrictNumber,
  figures: Figures,
) -> Response {
  saved = write_figures(request, caller, (state, user) => {
    matches = try_to_confirm(edit state, user, id, district, figures)
    http.empty(if matches { 204 } else { saved_as_wrong })
  })

  if saved.status == saved_as_wrong {
    fail error.conflict("these figures differ from the submitted ones", code: "figures_differ")
  }

  saved
}

// Another of the district's present officers has submitted a return, which has a try left.
pub spec fn may_try(state: State, user: Str, key: DistrictKey) -> Bool {
  state.returns.row(key) is some(sent)
    and sent.confirmed_by is none
    and sent.submitted_by != user
    and state.officers.row(officer_key(key, sent.submitted_by)) is not none
    and sent.tries < 3
}

// Spends one of the return's tries, and returns whether that confirmed it. The second officer
// enters the figures again, so they needn't see the sealed ones, and can't confirm a return that
// was replaced in the meantime.
pub fn try_to_confirm(
  edit state: State,
  user: Str,
  id: Str,
  number: DistrictNumber,
  figures: Figures,
) -> Bool {
  spec asked = key_of(id, number)
  claim succeeds == (may_enter(old state, user, asked, figures) and may_try(old state, user, asked))
  claim if succeeds {
    result == holds(old state, asked, figures)
      and state.returns.differs_only_at(old state.returns, asked)
      and state.returns.row(asked) is some(sent)
      and sent.is_confirmed() == result
      and (old state).returns.row(asked)?.tries == sent.tries - 1
  }

  key = access.officers_district(state, user, id, number)
  votes = figures.in_party_order(error.found(state.elections.get(id)))
  sent = state.returns.get(key)
    else fail error.conflict("no return has been submitted", code: "not_submitted")
  if sent.is_confirmed() { fail already_confirmed() }
  if sent.submitted_by == user {
    fail error.forbidden("a second officer has to confirm it", code: "own_return")
  }

  // This comes before the lock on purpose, though `progress.status_of` has them the other way
  // round. The status of such a return is `locked`, and a try at it gets `submitter_dismissed`.
  if not state.is_officer(key, sent.submitted_by) {
    fail error.conflict(
      "the officer who submitted it has been dismissed",
      code: "submitter_dismissed",
    )
  }

  if sent.tries == max_tries {
    fail error.conflict(
      "too many tries have differed, so it has to be submitted again",
      code: "locked",
    )
  }

  matches = sent.votes == seal(id, votes)
  confirmed_by: Text? = if matches { user } else { none }
  state.returns.put(key, Return { ..sent, confirmed_by, tries: sent.tries + 1 })

  var tally = state.tally(key, user)
  tally.tries += 1
  if not matches { tally.misses += 1 }
  state.tallies.put(officer_key(key, user), tally)
  matches
}

fn discard(office: Staff<Text>, request: Request, id: Str, district: DistrictNumber) -> Response {
  database.write(request, office, (state, _) => {
    discard_return(edit state, id, district)
    http.empty(204)
  })
}

// The office discards a return unseen, so that the district can correct it.
pub fn discard_return(edit state: State, id: Str, number: DistrictNumber) {
  key = state.district_key(id, number)
  access.require_uncounted(state, id)
  if not state.returns.has(key) { fail error.not_found() }
  state.returns.remove(key)
}
