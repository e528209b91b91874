// Who may act for a district, and the seal on its votes.
import error
import server/saved_state { Tx }
import ./state { DistrictKey, State }

// Returns the district's key if the change is by one of its officers.
pub fn officers_district(state: State, tx: Tx, id: Str, number: Int) -> DistrictKey {
  key = state.district_key(id, number)
  if not state.is_officer(key, tx.user_id) {
    fail error.forbidden("you aren't an officer of this district", code: "not_an_officer")
  }

  key
}
