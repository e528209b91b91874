// These tests break each rule on purpose. The routes never do, so nothing else would notice if
// a rule were weakened or removed.
import server/saved_state
import ./election { District }
import ./poll { Poll, Votes }
import ./state { Appointment, Count, Tally, Tries, max_tries, officer_key, seal }

const closing = Moment.from_seconds(1_000)
const north: DistrictKey = ("e", 0)

// Returns the rule that refuses this edit, if any does.
fn refusal(before: State, who: Str, make_edit: fn(edit State), now: Moment = closing) -> Text? {
  var after = copy before
  var tx = saved_state.fake_tx(who, now, if who == "office" { office_role } else { 0 })
  make_edit(edit after)
  saved_state.run_rules(before, after, edit tx)
  tx.broken_rule.map(rule => "{rule.text()}")
}

fn assembly() -> Election {
  Election {
    name: "Assembly",
    closes_at: closing,
    threshold_percent: 0,
    districts: [District { name: "North", seats: 1 }],
    parties: ["Red"],
  }
}

fn called() -> State {
  var state = State {}
  state.elections.insert("e", assembly())
  state
}

fn extended(by: Duration, extensions: Size = 1) -> Election {
  Election { ..assembly(), closes_at: closing + by, extended_from: closing, extensions }
}

test "only the office calls or extends an election" {
  rule = "only the office calls or extends an election"
  expect refusal(State {}, "office", state => state.elections.insert("e", assembly())) is none
  expect refusal(State {}, "ann", state => state.elections.insert("e", assembly())) == rule
  expect refusal(called(), "office", state => state.elections.put("e", extended(1h))) is none
  expect refusal(called(), "ann", state => state.elections.put("e", extended(1h))) == rule
}

test "an election changes only to close later, and in the future" {
  rule = "an election changes only to close later, and in the future"
  for wrong in [
    Election { ..assembly(), closes_at: Moment.epoch() },
    extended(0s),
    extended(1h, extensions: 0),
    Election { ..extended(1h), extended_from: none },
    Election { ..extended(1h), threshold_percent: 50 },
  ] {
    expect refusal(called(), "office", state => state.elections.put("e", wrong), closing - 1m)
      == rule
  }

  expect refusal(called(), "office", state => state.elections.remove("e")) == rule
  expect refusal(called(), "office", state => state.elections.put("e", extended(1h)), closing + 1h)
    == rule
  expect refusal(State {}, "office", state => state.elections.insert("e", extended(1h))) == rule

  var once = called()
  once.elections.put("e", extended(2h))
  expect refusal(once, "office", state => state.elections.put("e", extended(3h, 2))) is none
  for wrong in [extended(1h, 2), Election { ..extended(3h, 2), extended_from: closing + 2h }] {
    expect refusal(once, "office", state => state.elections.put("e", wrong)) == rule
  }
}

test "an extension adds at most a week to the wait" {
  for (now, most) in [(closing - 1h, 168h), (closing, 168h), (closing + 1h, 169h)] {
    expect refusal(called(), "office", state => state.elections.put("e", extended(most)), now)
      is none
    expect refusal(called(), "office", state => state.elections.put("e", extended(most + 1ms)), now)
      == "an extension adds at most a week to the wait"
  }
}

fn appoint(edit state: State, name: Str) {
  state.officers.put(officer_key(north, name), Appointment { at: Moment.epoch() })
}

test "only the office appoints and dismisses officers" {
  expect refusal(called(), "office", state => appoint(edit state, "ann")) is none
  expect refusal(called(), "ann", state => appoint(edit state, "ann"))
    == "only the office appoints and dismisses officers"
}

fn file_return(edit state: State, votes: Votes, submitted_by: Str, confirmed_by: Str? = none) {
  if confirmed_by is some(name) {
    state.tallies.put(officer_key(north, name), Tally { tries: 1 })
  }

  tries = if confirmed_by is none { 0 } else { 1 }
  state.returns.put(north, Return { votes: seal("e", [votes]), submitted_by, confirmed_by, tries })
}

// Ann has submitted 7 votes, and Bo is the other officer.
fn submitted() -> State {
  var state = called()
  for name in ["ann", "bo"] { appoint(edit state, name) }
  file_return(edit state, 7, "ann")
  state
}

fn confirmed() -> State {
  var state = submitted()
  file_return(edit state, 7, "ann", "bo")
  state
}

test "only a district's officer submits its return" {
  rule = "only a district's officer submits its return"
  expect refusal(submitted(), "bo", state => file_return(edit state, 8, "bo")) is none
  expect refusal(submitted(), "cy", state => file_return(edit state, 8, "cy")) == rule
  expect refusal(submitted(), "bo", state => file_return(edit state, 8, "ann")) == rule
}

test "a second officer confirms a return as it was submitted" {
  rule = "a second officer confirms a return as it was submitted"
  expect refusal(submitted(), "bo", state => file_return(edit state, 7, "ann", "bo")) is none
  expect refusal(submitted(), "ann", state => file_return(edit state, 7, "ann", "ann")) == rule
  expect refusal(submitted(), "ann", state => file_return(edit state, 7, "ann", "bo")) == rule
  expect refusal(submitted(), "cy", state => file_return(edit state, 7, "ann", "cy")) == rule
  expect refusal(submitted(), "bo", state => file_return(edit state, 8, "ann", "bo")) == rule
}

test "a confirmed return stands, and only the office discards one" {
  rule = "a confirmed return stands, and only the office discards one"
  expect refusal(confirmed(), "office", state => state.returns.remove(north)) is none
  expect refusal(confirmed(), "ann", state => state.returns.remove(north)) == rule
  expect refusal(confirmed(), "ann", state => file_return(edit state, 8, "ann")) == rule
}

fn set_tries(edit state: State, tries: Tries) {
  expect state.returns.update(north, sent => { sent.tries = tries })
}

fn miss(edit state: State, recorded_under: Str, tally: Tally = Tally { tries: 1, misses: 1 }) {
  set_tries(edit state, 1)
  state.tallies.put(officer_key(north, recorded_under), tally)
}

test "confirming takes a try, and only submitting renews them" {
  rule = "confirming takes a try, and only submitting renews them"
  var locked = submitted()
  set_tries(edit locked, max_tries)
  expect refusal(submitted(), "bo", state => miss(edit state, "bo")) is none
  expect refusal(locked, "ann", state => file_return(edit state, 7, "ann")) is none
  expect refusal(locked, each("bo", "office"), state => set_tries(edit state, 0)) == rule
  expect refusal(locked, "bo", state => {
    file_return(edit state, 7, "ann", "bo")
    set_tries(edit state, max_tries)
  }) == rule
}

test "each try is recorded for good, under the officer who made it" {
  rule = "each try is recorded for good, under the officer who made it"
  expect refusal(submitted(), "bo", state => set_tries(edit state, 1)) == rule
  expect refusal(submitted(), "bo", state => miss(edit state, "ann")) == rule
  expect refusal(submitted(), "cy", state => miss(edit state, "cy")) == rule
  partial = each(Tally { tries: 1 }, Tally { misses: 1 })
  expect refusal(submitted(), "bo", state => miss(edit state, "bo", partial)) == rule

  var missed = submitted()
  miss(edit missed, "bo")
  expect refusal(missed, "office", state => state.tallies.remove(officer_key(north, "bo"))) == rule
  expect refusal(missed, "office", state => state.tallies.put(officer_key(north, "bo"), partial))
    == rule
}

fn set_extensions_before(edit state: State, extensions: Size) {
  expect state.returns.update(north, sent => { sent.extensions_before = extensions })
}

test "a return records the extensions before its submission" {
  var overtaken = submitted()
  overtaken.elections.put("e", extended(1h))
  extensions = each(0, 1, 2)
  rule: Text? = "a return records the extensions before its submission"
  expect refusal(overtaken, "ann", state => {
    file_return(edit state, 8, "ann")
    set_extensions_before(edit state, extensions)
  }) == if extensions == 1 { none } else { rule }

  expect refusal(overtaken, "bo", state => {
    file_return(edit state, 7, "ann", "bo")
    set_extensions_before(edit state, extensions)
  }) == if extensions == 0 { none } else { rule }
}

fn add_count(edit state: State, votes: Votes, take election: Election = assembly()) {
  poll = Poll { election, votes: [[votes]] }
  state.counts.put("e", Count { at: closing, poll, outcome: :no_party_qualifies })
}

test "an election is counted on its own terms, after polls close" {
  rule = "an election is counted on its own terms, after polls close"
  other_terms = Election { ..assembly(), threshold_percent: 50 }
  expect refusal(confirmed(), "office", state => add_count(edit state, 7)) is none
  expect refusal(confirmed(), "office", state => add_count(edit state, 7), closing - 1ms) == rule
  expect refusal(confirmed(), "office", state => add_count(edit state, 7, other_terms)) == rule
}

test "a count is of the confirmed returns" {
  rule = "a count is of the confirmed returns"
  expect refusal(called(), "office", state => add_count(edit state, 7)) == rule
  expect refusal(submitted(), "office", state => add_count(edit state, 7)) == rule
  expect refusal(confirmed(), "office", state => add_count(edit state, 8)) == rule
}

test "only the office counts" {
  expect refusal(confirmed(), "ann", state => add_count(edit state, 7)) == "only the office counts"
}

test "a count, its election and its returns never change" {
  rule = "a count, its election and its returns never change"
  var counted = confirmed()
  add_count(edit counted, 7)
  expect refusal(counted, "office", state => state.counts.remove("e")) == rule
  expect refusal(counted, "office", state => state.elections.put("e", extended(1h))) == rule
  expect refusal(counted, "office", state => state.returns.remove(north)) == rule
}
