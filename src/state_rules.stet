// The rules that every change to the stored data follows, by subject. `State.rules` runs them all.
// Each is tested as a change is saved, and also proved of every route, unless it says otherwise.
import server/saved_state { Tx }
import ./criteria
import ./election { Election }
import ./state { DistrictKey, Return, State, office_role }

pub fn on_elections_and_extensions(before: State, after: State, edit tx: Tx) {
  called_by_office =
    after.elections.all_changes(before.elections, (_, _, _) => tx.role >= office_role)
  kept_called_by_office =
    tx.keeps_rule("only the office calls or extends an election", called_by_office)
  proved require kept_called_by_office

  only_extended = after.elections.all_changes(before.elections, (_, was, new) => {
    later = new else return false
    earlier = was else return later.extended_from is none
    called_for = earlier.extended_from else earlier.closes_at
    earlier.closes_at < later.closes_at
      and tx.now < later.closes_at
      and later == Election {
        ..earlier,
        closes_at: later.closes_at,
        extended_from: called_for,
        extensions: earlier.extensions + 1,
      }
  })

  kept_only_extended =
    tx.keeps_rule("an election changes only to close later, and in the future", only_extended)
  proved require kept_only_extended

  // An extension can't be taken back, so a mistyped one mustn't put off the count for long.
  within_a_week = after.elections.all_changes(before.elections, (_, was, new) => {
    earlier = was else return true
    later = new else return true
    later.closes_at - earlier.closes_at <= 168h or later.closes_at - tx.now <= 168h
  })

  kept_within_a_week = tx.keeps_rule("an extension adds at most a week to the wait", within_a_week)
  proved require kept_within_a_week

  knows_its_extensions = after.returns.all_changes(before.returns, ((id, _), was, new) => {
    sent = new else return true
    if is_submission(sent, tx) {
      sent.extensions_before == after.elections.get(id)?.extensions
    } else {
      sent.extensions_before == was?.extensions_before
    }
  })

  kept_knows_its_extensions =
    tx.keeps_rule("a return records the extensions before its submission", knows_its_extensions)
  proved require kept_knows_its_extensions

  // Moving a closing time leaves every return of that election marked. This is only proved, since
  // it's about rows that the change doesn't touch.
  if not tx.skips_proof {
    proved require every key: DistrictKey {
      if before.is_valid()
          and before.returns.row(key) is not none
          and after.elections.row(key.0)?.closes_at != before.elections.row(key.0)?.closes_at {
        after.is_before_extension(key)
      }
    }
  }
}

pub fn on_officers(before: State, after: State, edit tx: Tx) {
  appointed_by_office =
    after.officers.all_changes(before.officers, (_, _, _) => tx.role >= office_role)
  kept_appointed_by_office =
    tx.keeps_rule("only the office appoints and dismisses officers", appointed_by_office)
  proved require kept_appointed_by_office
}

// Whether a return that has just changed is a new submission, and not a try at confirming one. An
// officer can't try their own return.
fn is_submission(sent: Return, tx: Tx) -> Bool {
  not sent.is_confirmed() and sent.submitted_by == tx.user_id
}

pub fn on_returns(before: State, after: State, edit tx: Tx) {
  // The first two alternatives let through the changes that aren't submissions, since other rules
  // judge those. A confirmation has to pass the next rule, and a change to just the number of tries
  // has to pass `on_tries`.
  submitted_by_officer = after.returns.all_changes(before.returns, (key, was, new) => {
    sent = new else return true
    sent.is_confirmed()
      or (was is some(tried) and sent == Return { ..tried, tries: sent.tries })
      or (sent.submitted_by == tx.user_id and before.is_officer(key, tx.user_id))
  })

  kept_submitted_by_officer =
    tx.keeps_rule("only a district's officer submits its return", submitted_by_officer)
  proved require kept_submitted_by_officer

  confirmed_by_second = after.returns.all_changes(before.returns, (key, was, new) => {
    confirmed = new else return true
    confirmer = confirmed.confirmed_by else return true
    submitted = was else return false
    confirmer == tx.user_id
      and confirmer != submitted.submitted_by
      and before.is_officer(key, confirmer)
      and before.is_officer(key, submitted.submitted_by)
      and confirmed.submitted_by == submitted.submitted_by
      and confirmed.votes == submitted.votes
  })

  kept_confirmed_by_second =
    tx.keeps_rule("a second officer confirms a return as it was submitted", confirmed_by_second)
  proved require kept_confirmed_by_second

  confirmed_stands = after.returns.all_changes(before.returns, (_, was, new) => {
    if new is none { tx.role >= office_role } else { was?.confirmed_by is none }
  })

  kept_confirmed_stands =
    tx.keeps_rule("a confirmed return stands, and only the office discards one", confirmed_stands)
  proved require kept_confirmed_stands
}

pub fn on_tries(before: State, after: State, edit tx: Tx) {
  tries_are_spent = after.returns.all_changes(before.returns, (_, was, new) => {
    sent = new else return true
    is_submission(sent, tx) or (was is some(tried) and sent.tries == tried.tries + 1)
  })

  kept_tries_are_spent =
    tx.keeps_rule("confirming takes a try, and only submitting renews them", tries_are_spent)
  proved require kept_tries_are_spent

  tries_are_recorded = after.returns.all_changes(before.returns, (key, was, new) => {
    sent = new else return true
    if sent.tries <= (was?.tries else 0) { return true }
    (earlier, later) = (before.tally(key, tx.user_id), after.tally(key, tx.user_id))
    before.is_officer(key, tx.user_id)
      and later.tries > earlier.tries
      and (sent.is_confirmed() or later.misses > earlier.misses)
  })

  tallies_only_grow = after.tallies.all_changes(before.tallies, (_, was, new) => {
    earlier = was else return true
    new is some(later) and later.tries >= earlier.tries and later.misses >= earlier.misses
  })

  kept_tries_are_recorded = tx.keeps_rule(
    "each try is recorded for good, under the officer who made it",
    tries_are_recorded and tallies_only_grow,
  )
  proved require kept_tries_are_recorded
}

pub fn on_counts(before: State, after: State, edit tx: Tx) {
  counted_after_close = after.counts.all_changes(before.counts, (id, _, new) => {
    count = new else return true
    after.elections.get(id) == some(count.poll.election) and count.poll.election.closes_at <= tx.now
  })

  kept_counted_after_close =
    tx.keeps_rule("an election is counted on its own terms, after polls close", counted_after_close)
  proved require kept_counted_after_close

  counted_as_confirmed = after.counts.all_changes(before.counts, (id, _, new) => {
    count = new else return true
    before.has_confirmed(id, count.poll.votes)
  })

  kept_counted_as_confirmed =
    tx.keeps_rule("a count is of the confirmed returns", counted_as_confirmed)
  proved require kept_counted_as_confirmed

  counted_by_office = after.counts.all_changes(before.counts, (_, _, _) => tx.role >= office_role)
  kept_counted_by_office = tx.keeps_rule("only the office counts", counted_by_office)
  proved require kept_counted_by_office

  // A saved outcome is right for the votes that are saved with it. This is only proved, since the
  // audit has already run, and running it again here would hold up every other change.
  if not tx.skips_proof {
    proved require every id: Text {
      if after.counts.row(id) is some(count) and before.counts.row(id) is none {
        criteria.is_right(count.poll, count.outcome)
      }
    }
  }

  counts_are_final = after.counts.all_old_rows(before.counts, _ => false)
    and after.elections.all_changes(
      before.elections,
      (id, was, _) => was is none or not after.counts.has(id),
    )
    and after.returns.all_changes(before.returns, ((id, _), _, _) => not after.counts.has(id))
  kept_counts_are_final =
    tx.keeps_rule("a count, its election and its returns never change", counts_are_final)
  proved require kept_counts_are_final
}
