// The stored data, and the rules that every change to it follows.
import server/saved_state { Tx }
import server/store
import ./election { Election }

// The role of the election office's accounts. Everyone else has role 0.
pub const office_role = 1

pub type State { pub elections: store.Table<Text, Election> = store.Table() }
pub State is store.Tables

pub const database = saved_state.Database<State>.new()

pub State is saved_state.Stored {
  keeps_members = true

  // This runs after every change. If a rule is broken, nothing is saved.
  fn rules(before: State, after: State, edit tx: Tx) {
    // A new table won't compile until it's listed here.
    State { elections } = after

    called_by_office = elections.all_changes(before.elections, (_, _, _) => tx.role >= office_role)
    tx.guard_rule("only the office calls an election", called_by_office)

    elections_are_fixed = elections.all_old_rows(before.elections, _ => false)
    tx.guard_rule("an election never changes", elections_are_fixed)
  }
}
