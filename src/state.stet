// The stored data, and the rules that every change to it follows.
import error
import server/private_rows { Private }
import server/saved_state { Tx }
import server/store
import ./count { Outcome }
import ./election { Election }
import ./poll { Poll, Votes }
import ./promises

// The role of the election office's accounts. Everyone else has role 0.
pub const office_role = 1

// An election's id, and a district's position in its list.
pub type DistrictKey = (Text, Int)

pub data Appointment { at: Moment }

// Any module can compare sealed votes with a guess, but only access.stet can open them.
pub type Sealed = Private<List<Votes>>

pub fn seal(election_id: Str, take votes: List<Votes>) -> Sealed { Private(election_id, votes) }

// A try at confirming is also a guess at the sealed votes, so a return allows only a few. They're
// counted for all officers together, and only someone who submits the votes again can renew them.
pub const max_tries = 3

pub type Tries = Int where 0 <= it <= max_tries

pub data Return {
  votes: Sealed,
  submitted_by: Text,
  confirmed_by: Text? = none,
  tries: Tries = 0,
  // Its election's `extensions` when it was submitted. A time wouldn't do, as clocks can be set
  // back.
  extensions_before: Size = 0,
}

pub fn Return.is_confirmed(self) -> Bool { @confirmed_by is not none }

// One officer's tries at confirming one district's returns, which outlast both the returns and the
// appointment. A try that matches is counted too, so a store that's nearly full never has room for
// a right guess but not for a wrong one.
pub data Tally { tries: Int = 0, misses: Int = 0 }

// The outcome is stored, so that a later release can't count the same votes another way.
pub data Count { at: Moment, poll: Poll, outcome: Outcome }

pub type State {
  pub elections: store.Table<Text, Election> = store.Table(),
  // by election, district and member
  pub officers: store.Table<(Text, Int, Text), Appointment> = store.Table(),
  pub returns: store.Table<DistrictKey, Return> = store.Table(),
  // by election, district and member
  pub tallies: store.Table<(Text, Int, Text), Tally> = store.Table(),
  pub counts: store.Table<Text, Count> = store.Table(),
}

pub State is store.Tables

// Paths number an election's districts from 1. Fails with 404 if there's no such district.
pub fn State.district_key(self, id: Str, number: Int) -> DistrictKey {
  election = error.found(@elections.get(id))
  if not (1 <= number <= election.districts.size) { fail error.not_found() }
  (id, number - 1)
}

pub fn State.is_officer(self, key: DistrictKey, member_id: Str) -> Bool {
  @officers.has((key.0, key.1, member_id))
}

pub fn State.tally(self, key: DistrictKey, member_id: Str) -> Tally {
  @tallies.get((key.0, key.1, member_id)) else Tally {}
}

pub fn State.confirmed_return(self, key: DistrictKey) -> Return? {
  sent = try @returns.get(key)
  if sent.is_confirmed() { sent } else { none }
}

// Whether the closing time has moved since the district's return was submitted.
pub fn State.is_before_extension(self, key: DistrictKey) -> Bool {
  @returns.get(key) is some(sent)
    and @elections.get(key.0) is some(election)
    and sent.extensions_before < election.extensions
}

// No return comes after more extensions than its election has had. That's also true of rows from
// before those numbers were stored, where both are 0.
spec fn State.is_valid(self) -> Bool {
  every key: DistrictKey {
    if @returns.row(key) is some(sent) {
      @elections.row(key.0) is some(election) and sent.extensions_before <= election.extensions
    }
  }
}

pub proof fn new_state_is_valid() { claim State {}.is_valid() }

// Whether each row of `votes` is exactly its district's confirmed return.
pub fn State.has_confirmed(self, id: Str, votes: [List<Votes>]) -> Bool {
  claim result == every district in 0..votes.size {
    @returns.row((id, district)) is some(sent)
      and sent.confirmed_by is not none
      and sent.votes == Private(id, votes[district])
  }

  for district, row in votes {
    sent = @confirmed_return((id, district)) else return false
    if sent.votes != seal(id, row) { return false }
  }

  true
}

pub const database = saved_state.Database<State>.new()

pub State is saved_state.Stored {
  keeps_members = true

  // This runs after every change. If a rule is broken, nothing is saved.
  fn rules(before: State, after: State, edit tx: Tx) {
    // A new table won't compile until it's listed here.
    State { elections, officers, returns, tallies, counts } = after

    called_by_office = elections.all_changes(before.elections, (_, _, _) => tx.role >= office_role)
    kept_called_by_office =
      tx.keeps_rule("only the office calls or extends an election", called_by_office)
    proved require kept_called_by_office

    only_extended = elections.all_changes(before.elections, (_, was, new) => {
      later = new else return false
      earlier = was else return later.extended_from is none
      called_for = earlier.extended_from else earlier.closes_at
      earlier.closes_at < later.closes_at
        and tx.now < later.closes_at
        and later == Election {
          ..earlier,
          closes_at: later.closes_at,
          extended_from: called_for,
          extensions: earlier.extensions + 1,
        }
    })

    kept_only_extended =
      tx.keeps_rule("an election changes only to close later, and in the future", only_extended)
    proved require kept_only_extended

    // An extension can't be taken back, so a mistyped one mustn't put off the count for long.
    within_a_week = elections.all_changes(before.elections, (_, was, new) => {
      earlier = was else return true
      later = new else return true
      later.closes_at - earlier.closes_at <= 168h or later.closes_at - tx.now <= 168h
    })

    kept_within_a_week =
      tx.keeps_rule("an extension adds at most a week to the wait", within_a_week)
    proved require kept_within_a_week

    appointed_by_office = officers.all_changes(before.officers, (_, _, _) => tx.role >= office_role)
    kept_appointed_by_office =
      tx.keeps_rule("only the office appoints and dismisses officers", appointed_by_office)
    proved require kept_appointed_by_office

    submitted_by_officer = returns.all_changes(before.returns, (key, was, new) => {
      sent = new else return true
      sent.is_confirmed()
        or (was is some(tried) and sent == Return { ..tried, tries: sent.tries })
        or (sent.submitted_by == tx.user_id and before.is_officer(key, tx.user_id))
    })

    kept_submitted_by_officer =
      tx.keeps_rule("only a district's officer submits its return", submitted_by_officer)
    proved require kept_submitted_by_officer

    confirmed_by_second = returns.all_changes(before.returns, (key, was, new) => {
      confirmed = new else return true
      confirmer = confirmed.confirmed_by else return true
      submitted = was else return false
      confirmer == tx.user_id
        and confirmer != submitted.submitted_by
        and before.is_officer(key, confirmer)
        and before.is_officer(key, submitted.submitted_by)
        and confirmed.submitted_by == submitted.submitted_by
        and confirmed.votes == submitted.votes
    })

    kept_confirmed_by_second =
      tx.keeps_rule("a second officer confirms a return as it was submitted", confirmed_by_second)
    proved require kept_confirmed_by_second

    tries_are_spent = returns.all_changes(before.returns, (_, was, new) => {
      sent = new else return true
      is_submission = not sent.is_confirmed() and sent.submitted_by == tx.user_id
      is_submission or (was is some(tried) and sent.tries == tried.tries + 1)
    })

    kept_tries_are_spent =
      tx.keeps_rule("confirming takes a try, and only submitting renews them", tries_are_spent)
    proved require kept_tries_are_spent

    tries_are_recorded = returns.all_changes(before.returns, (key, was, new) => {
      sent = new else return true
      if sent.tries <= (was?.tries else 0) { return true }
      (earlier, later) = (before.tally(key, tx.user_id), after.tally(key, tx.user_id))
      before.is_officer(key, tx.user_id)
        and later.tries > earlier.tries
        and (sent.is_confirmed() or later.misses > earlier.misses)
    })

    tallies_only_grow = tallies.all_changes(before.tallies, (_, was, new) => {
      earlier = was else return true
      new is some(later) and later.tries >= earlier.tries and later.misses >= earlier.misses
    })

    kept_tries_are_recorded = tx.keeps_rule(
      "each try is recorded for good, under the officer who made it",
      tries_are_recorded and tallies_only_grow,
    )
    proved require kept_tries_are_recorded

    knows_its_extensions = returns.all_changes(before.returns, ((id, _), was, new) => {
      sent = new else return true
      is_submission = not sent.is_confirmed() and sent.submitted_by == tx.user_id
      sent.extensions_before
        == if is_submission { elections.get(id)?.extensions } else { was?.extensions_before }
    })

    kept_knows_its_extensions =
      tx.keeps_rule("a return records the extensions before its submission", knows_its_extensions)
    proved require kept_knows_its_extensions

    // Moving a closing time leaves every return of that election marked.
    if not tx.skips_proof {
      proved require if before.is_valid() { after.is_valid() }
      proved require every key: DistrictKey {
        if before.is_valid()
            and before.returns.row(key) is not none
            and elections.row(key.0)?.closes_at != before.elections.row(key.0)?.closes_at {
          after.is_before_extension(key)
        }
      }
    }

    confirmed_stands = returns.all_changes(before.returns, (_, was, new) => {
      if new is none { tx.role >= office_role } else { was?.confirmed_by is none }
    })

    kept_confirmed_stands =
      tx.keeps_rule("a confirmed return stands, and only the office discards one", confirmed_stands)
    proved require kept_confirmed_stands

    counted_after_close = counts.all_changes(before.counts, (id, _, new) => {
      count = new else return true
      elections.get(id) == some(count.poll.election) and count.poll.election.closes_at <= tx.now
    })

    kept_counted_after_close = tx.keeps_rule(
      "an election is counted on its own terms, after polls close",
      counted_after_close,
    )
    proved require kept_counted_after_close

    counted_as_confirmed = counts.all_changes(before.counts, (id, _, new) => {
      count = new else return true
      before.has_confirmed(id, count.poll.votes)
    })

    kept_counted_as_confirmed =
      tx.keeps_rule("a count is of the confirmed returns", counted_as_confirmed)
    proved require kept_counted_as_confirmed

    counted_by_office = counts.all_changes(before.counts, (_, _, _) => tx.role >= office_role)
    kept_counted_by_office = tx.keeps_rule("only the office counts", counted_by_office)
    proved require kept_counted_by_office

    // A saved outcome is right for the votes that are saved with it. This is only proved, since the
    // audit has already run, and running it again here would hold up every other change.
    if not tx.skips_proof {
      proved require every id: Text {
        if counts.row(id) is some(count) and before.counts.row(id) is none {
          promises.is_right(count.poll, count.outcome)
        }
      }
    }

    counts_are_final = counts.all_old_rows(before.counts, _ => false)
      and elections.all_changes(before.elections, (id, was, _) => was is none or not counts.has(id))
      and returns.all_changes(before.returns, ((id, _), _, _) => not counts.has(id))
    kept_counts_are_final =
      tx.keeps_rule("a count, its election and its returns never change", counts_are_final)
    proved require kept_counts_are_final
  }
}
