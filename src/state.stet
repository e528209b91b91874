// The stored data. The rules that every change to it follows are in state_rules.stet.
import error
import server/private_rows { Private }
import server/saved_state { Tx }
import server/store
import ./count { Outcome }
import ./election { Election }
import ./poll { Poll, Votes }
import ./state_rules

// The role of the election office's accounts. Everyone else has role 0.
pub const office_role = 1

// Paths and replies give a district a `number`, which counts from 1. Everywhere else, `district` is
// its position in the election's list, from 0. Only a handler's parameter is `district` and has
// this type, since it's named after the path's `:district`, which refusals show.
pub type DistrictNumber = Int

// An election's id, and a district's position in its list.
pub type DistrictKey = (Text, Int)

// The key that `State.district_key` finds, for claims.
pub spec fn key_of(id: Str, number: DistrictNumber) -> DistrictKey { (id, number - 1) }

// The key of an appointment or a tally: a DistrictKey's two parts, and then a member's id. It's a
// tuple so that `under` finds a district's rows. Only this module makes one or takes one apart.
pub type OfficerKey = (Text, Int, Text)

pub fn officer_key(key: DistrictKey, member_id: Str) -> OfficerKey {
  // The claims on who may act for a district find its officers through this.
  claim result.0 == key.0 and result.1 == key.1 and result.2 == member_id

  (id, district) = key
  (id, district, member_id)
}

fn member_of(key: OfficerKey) -> Text {
  (_, _, member_id) = key
  member_id
}

pub data Appointment { at: Moment }

// Any module can compare sealed votes with a guess, but only access.stet can open them.
pub type Sealed = Private<List<Votes>>

pub fn seal(election_id: Str, take votes: List<Votes>) -> Sealed { Private(election_id, votes) }

// A try at confirming is also a guess at the sealed votes, so a return allows only a few. They're
// counted for all officers together, and only someone who submits the votes again can renew them.
pub const max_tries = 3

pub type Tries = Int where 0 <= it <= max_tries

pub data Return {
  votes: Sealed,
  submitted_by: Text,
  confirmed_by: Text? = none,
  tries: Tries = 0,
  // Its election's `extensions` when it was submitted. A time wouldn't do, as clocks can be set
  // back.
  extensions_before: Size = 0,
}

pub fn Return.is_confirmed(self) -> Bool { @confirmed_by is not none }

// One officer's tries at confirming one district's returns, which outlast both the returns and the
// appointment. A try that matches is counted too, so a store that's nearly full never has room for
// a right guess but not for a wrong one.
pub data Tally { tries: Int = 0, misses: Int = 0 }

// The outcome is stored, so that a later release can't count the same votes another way.
pub data Count { at: Moment, poll: Poll, outcome: Outcome }

pub type State {
  pub elections: store.Table<Text, Election> = store.Table(),
  pub officers: store.Table<OfficerKey, Appointment> = store.Table(),
  pub returns: store.Table<DistrictKey, Return> = store.Table(),
  pub tallies: store.Table<OfficerKey, Tally> = store.Table(),
  pub counts: store.Table<Text, Count> = store.Table(),
}

pub State is store.Tables

// Fails with 404 if there's no such district.
pub fn State.district_key(self, id: Str, number: DistrictNumber) -> DistrictKey {
  election = error.found(@elections.get(id))
  if not (1 <= number <= election.districts.size) { fail error.not_found() }
  (id, number - 1)
}

pub fn State.is_officer(self, key: DistrictKey, member_id: Str) -> Bool {
  @officers.has(officer_key(key, member_id))
}

pub fn State.officer_ids(self, key: DistrictKey) -> List<Text> {
  @officers.all().under(key).keys().map(officer => member_of(officer))
}

pub fn State.tally(self, key: DistrictKey, member_id: Str) -> Tally {
  @tallies.get(officer_key(key, member_id)) else Tally {}
}

// Each of the district's tallies, after the id of its officer.
pub fn State.tallies_in(self, key: DistrictKey) -> List<(Text, Tally)> {
  @tallies.all().under(key).to_list().map(((officer, tally)) => (member_of(officer), tally))
}

pub fn State.confirmed_return(self, key: DistrictKey) -> Return? {
  sent = try @returns.get(key)
  if sent.is_confirmed() { sent } else { none }
}

// Whether the closing time has moved since the district's return was submitted.
pub fn State.is_before_extension(self, key: DistrictKey) -> Bool {
  @returns.get(key) is some(sent)
    and @elections.get(key.0) is some(election)
    and sent.extensions_before < election.extensions
}

// No return comes after more extensions than its election has had. That's also true of rows from
// before those numbers were stored, where both are 0.
pub spec fn State.is_valid(self) -> Bool {
  every key: DistrictKey {
    if @returns.row(key) is some(sent) {
      @elections.row(key.0) is some(election) and sent.extensions_before <= election.extensions
    }
  }
}

pub proof fn new_state_is_valid() { claim State {}.is_valid() }

// Whether each row of `votes` is exactly its district's confirmed return.
pub fn State.has_confirmed(self, id: Str, votes: [List<Votes>]) -> Bool {
  claim result == every district in 0..votes.size {
    @returns.row((id, district)) is some(sent)
      and sent.confirmed_by is not none
      and sent.votes == Private(id, votes[district])
  }

  for district, row in votes {
    sent = @confirmed_return((id, district)) else return false
    if sent.votes != seal(id, row) { return false }
  }

  true
}

pub const database = saved_state.Database<State>.new()

pub State is saved_state.Stored {
  keeps_members = true

  // This runs after every change. If a rule is broken, nothing is saved.
  fn rules(before: State, after: State, edit tx: Tx) {
    // A new table won't compile until it's listed here. Give it a rule too.
    State { elections: _, officers: _, returns: _, tallies: _, counts: _ } = after

    state_rules.on_elections_and_extensions(before, after, edit tx)
    state_rules.on_officers(before, after, edit tx)
    state_rules.on_returns(before, after, edit tx)
    state_rules.on_tries(before, after, edit tx)
    state_rules.on_counts(before, after, edit tx)

    // Keep a `proved require` in this function. Without one of its own, the rules above would have
    // to hold between any two states, and not just across each route's change.
    if not tx.skips_proof {
      proved require if before.is_valid() { after.is_valid() }
    }
  }
}
