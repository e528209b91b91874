import ./election { Election }
import ./samples { poll_of }
import ./state { Return, seal }

// Returns "saved", or the code of the refusal.
fn answer_to_saving(edit state: State, audited: Audited, now: Moment) -> Text {
  save(edit state, "e", now, audited) catch refusal { return "{refusal.code}" }
  "saved"
}

test "a count that an extension overtook isn't saved, and the next one is" {
  poll = poll_of([1], [[7]])
  overtaken = audit.audited_count(poll)
  closes_at = poll.election.closes_at + 1m

  var state = State {}
  state.elections.insert("e", Election {
    ..poll.election,
    closes_at,
    extended_from: poll.election.closes_at,
  })

  state.returns.insert(("e", 0), Return {
    votes: seal("e", [7]),
    submitted_by: "ann",
    confirmed_by: "bo",
  })

  expect answer_to_saving(edit state, overtaken, closes_at - 1ms) == "polls_open"
  expect answer_to_saving(edit state, overtaken, closes_at) == "closing_changed"
  afresh = poll_to_count(state, "e", closes_at) else panic("nothing has been saved")
  expect answer_to_saving(edit state, audit.audited_count(afresh), closes_at) == "saved"
}
