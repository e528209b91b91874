// The stored data, and the rules that every change to it follows.
import error
import server/saved_state { Tx }
import server/store
import ./election { Election }

// The role of the election office's accounts. Everyone else has role 0.
pub const office_role = 1

// An election's id, and a district's position in its list.
pub type DistrictKey = (Text, Int)

pub data Appointment { at: Moment }

pub type State {
  pub elections: store.Table<Text, Election> = store.Table(),
  // by election, district and member
  pub officers: store.Table<(Text, Int, Text), Appointment> = store.Table(),
}

pub State is store.Tables

// Paths number an election's districts from 1. Fails with 404 if there's no such district.
pub fn State.district_key(self, id: Str, number: Int) -> DistrictKey {
  election = error.found(@elections.get(id))
  if not (1 <= number <= election.districts.size) { fail error.not_found() }
  (id, number - 1)
}

pub const database = saved_state.Database<State>.new()

pub State is saved_state.Stored {
  keeps_members = true

  // This runs after every change. If a rule is broken, nothing is saved.
  fn rules(before: State, after: State, edit tx: Tx) {
    // A new table won't compile until it's listed here.
    State { elections, officers } = after

    called_by_office = elections.all_changes(before.elections, (_, _, _) => tx.role >= office_role)
    tx.guard_rule("only the office calls an election", called_by_office)

    elections_are_fixed = elections.all_old_rows(before.elections, _ => false)
    tx.guard_rule("an election never changes", elections_are_fixed)

    appointed_by_office = officers.all_changes(before.officers, (_, _, _) => tx.role >= office_role)
    tx.guard_rule("only the office appoints and dismisses officers", appointed_by_office)
  }
}
