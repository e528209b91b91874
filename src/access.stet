// Who may act for a district, and the seal on its votes.
import error
import server/private_rows
import ./poll { Poll, Votes }
import ./state { DistrictKey, DistrictNumber, State }

// Returns the district's key if the user is one of its officers, and isn't too late.
pub fn officers_district(state: State, user: Str, id: Str, number: DistrictNumber) -> DistrictKey {
  key = state.district_key(id, number)
  if not state.is_officer(key, user) {
    fail error.forbidden("you aren't an officer of this district", code: "not_an_officer")
  }

  require_uncounted(state, id)
  key
}

pub fn require_uncounted(state: State, id: Str) {
  if state.counts.has(id) {
    fail error.conflict("the election has been counted", code: "counted")
  }
}

pub fn require_closed(state: State, id: Str, now: Moment) {
  closes_at = error.found(state.elections.get(id)).closes_at
  if now < closes_at {
    fail error.conflict("polls are open until {closes_at}", code: "polls_open")
  }
}

// The only way to read a sealed return.
pub fn open_returns(state: State, id: Str, now: Moment) -> Poll {
  claim succeeds
    == (state.elections.row(id) is some(election)
      and election.closes_at <= now
      and every district in 0..election.districts.size { is_confirmed(state, id, district) })

  require_closed(state, id, now)
  election = error.found(state.elections.get(id))
  if first_unconfirmed(state, id, election.districts.size) is some(district) {
    fail error.conflict(
      "district {district + 1} has no confirmed return",
      code: "unconfirmed_returns",
    )
  }

  reader = private_rows.read_as(id)
  var votes = List<List<Votes>>()
  for district in 0..election.districts.size {
    sent = state.confirmed_return((id, district)) else panic("every district has confirmed")
    votes.push(sent.votes.read(reader) else panic("a return is sealed for its own election"))
  }

  Poll { election, votes }
}

spec fn is_confirmed(state: State, id: Str, district: Int) -> Bool {
  state.returns.row((id, district))?.confirmed_by is not none
}

fn first_unconfirmed(state: State, id: Str, districts: Size) -> Int? {
  claim if result is some(district) {
    0 <= district < districts and not is_confirmed(state, id, district)
  }

  claim every district in 0..(result else districts) { is_confirmed(state, id, district) }

  for district in 0..districts {
    if state.confirmed_return((id, district)) is none { return district }
  }

  none
}
