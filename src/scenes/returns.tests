// Submitting, confirming and discarding a return, and what is shown of it.
import server/scenarios { power_loss, set_disk_fault, start }
import ./helpers {
  Staffed, answer_to, figures, is_refusal, sample, sign_up, staffed, status_of, under, with_server,
  with_tiny,
}

test "a second officer confirms a return by entering the same figures" with scenarios {
  with_server(() => {
    Staffed { office, ann, bo, north, south, .. } = staffed()
    (sheet, confirmation) = ("{north}/return", "{north}/confirmation")
    expect bo.post(confirmation, figures(5, 4)).text_at("error") == "not_submitted"
    expect ann.put(sheet, figures(4, 5)).status() == 204
    expect ann.put(sheet, figures(5, 4)).status() == 204
    expect status_of(north) == "submitted" and status_of(south) == "missing"

    expect ann.post(confirmation, figures(5, 4)).text_at("error") == "own_return"
    expect bo.post(confirmation, figures(4, 5)).text_at("error") == "figures_differ"
    expect bo.post(confirmation, figures(5, 4)).status() == 204
    expect status_of(north) == "confirmed"
    expect office.get(sheet).body == `{"submitted_by":"ann","confirmed_by":"bo"}`

    expect ann.put(sheet, figures(9, 4)).text_at("error") == "already_confirmed"
    expect bo.post(confirmation, figures(9, 4)).text_at("error") == "already_confirmed"
    expect ann.delete(sheet).status() == 403
    expect office.delete(sheet).status() == 204 and status_of(north) == "missing"
  })
}

// Ann submits North's return, Bo replaces it, and Ann confirms his at her second try.
fn Staffed.confirm_a_replacement(self) {
  (sheet, confirmation) = ("{@north}/return", "{@north}/confirmation")
  expect @ann.put(sheet, figures(42, 7)).status() == 204
  expect @bo.put(sheet, figures(41, 7)).status() == 204
  expect is_refusal(@bo.post(confirmation, figures(41, 7)), 403, "own_return")
  expect is_refusal(@ann.post(confirmation, figures(42, 7)), 409, "figures_differ")
  expect @ann.post(confirmation, figures(41, 7)).status() == 204
}

test "an officer who replaces a colleague's return becomes its submitter" with scenarios {
  with_server(() => {
    staff = staffed()
    staff.confirm_a_replacement()
    Staffed { office, north, .. } = staff
    expect office.get("{north}/return").body == `{"submitted_by":"bo","confirmed_by":"ann"}`
    expect office.get("{north}/tries").json_at("officers")
      == `[{"name":"ann","tries":2,"misses":1}]`
  })
}

test "the caller is judged before the parties, and the parties before the return" with scenarios {
  with_server(() => {
    staff = staffed()
    staff.confirm_a_replacement()
    Staffed { office, ann, north, south, .. } = staff
    expect status_of(north) == "confirmed" and status_of(south) == "missing"

    (cy, only_red) = (sign_up("cy"), `{"votes": {"Red": 41}}`)
    for district in [north, south] {
      tries = office.get("{district}/tries").body
      for (caller, status, code) in [(ann, 400, "wrong_parties"), (cy, 403, "not_an_officer")] {
        expect is_refusal(caller.put("{district}/return", only_red), status, code)
        expect is_refusal(caller.post("{district}/confirmation", only_red), status, code)
      }

      expect office.get("{district}/tries").body == tries
    }
  })
}

test "figures have to name each party once, with a possible number of votes" with scenarios {
  with_server(() => {
    Staffed { ann, north, .. } = staffed(sample(parties: with_tiny))
    for body in [
      `{"votes": {"Red": 1, "Blue": 1}}`,
      `{"votes": {"Red": 1, "Blue": 1, "Green": 1}}`,
      `{"votes": {"Red": 1, "Blue": 1, "Tiny": 1, "Green": 1}}`,
      `{"votes": {"Red": 1, "Blue": 1, "Tiny": 1, "Red": 2}}`,
      `{"votes": {"Red": 1, "Blue": 1, "Tiny": 1.5}}`,
      figures(-1, 1, ("Tiny", 1)),
      figures(1_000_000_001, 1, ("Tiny", 1)),
    ] {
      expect ann.put("{north}/return", body).status() == 400
    }
  })
}

test "three wrong tries lock a return, until it's submitted again" with scenarios {
  with_server(() => {
    Staffed { office, ann, bo, north, .. } = staffed()
    cy = sign_up("cy")
    expect office.put("{north}/officers/cy", "").status() == 204
    expect ann.put("{north}/return", figures(5_100, 3_900)).status() == 204
    for red, guesser in [bo, cy, bo] {
      expect status_of(north) == "submitted"
      guess = figures(red, 3_900)
      expect answer_to(guesser.post("{north}/confirmation", guess)) == "figures_differ"
    }

    // Neither a restart nor a new appointment renews them.
    power_loss()
    start([])
    expect office.delete("{north}/officers/bo").status() == 204
    expect office.put("{north}/officers/bo", "").status() == 204
    expect status_of(north) == "locked"
    for red in [3, 5_100] {
      expect answer_to(bo.post("{north}/confirmation", figures(red, 3_900))) == "locked"
    }

    expect ann.put("{north}/return", figures(5_100, 3_900)).status() == 204
    answers =
      [0, 1, 5_100].map(red => answer_to(bo.post("{north}/confirmation", figures(red, 3_900))))
    expect answers == ["figures_differ", "figures_differ", "confirmed"]
    expect status_of(north) == "confirmed"
  })
}

test "the office sees each officer's tries, even once the return and the officer are gone"
    with scenarios {
  with_server(() => {
    staff = staffed()
    Staffed { office, ann, bo, north, south, .. } = staff
    expect ann.put("{north}/return", figures(9, 0)).status() == 204
    for red in 0..5 {
      expect bo.post("{north}/confirmation", figures(red, 0)).status() == 409
    }

    staff.send_in(north, figures(9, 0))
    expect office.delete("{north}/return").status() == 204
    expect office.delete("{north}/officers/bo").status() == 204

    expect office.get("{north}/tries").json_at("officers") == `[{"name":"bo","tries":4,"misses":3}]`
    expect office.get("{south}/tries").json_at("officers") == "[]"
    expect ann.get("{north}/tries").status() == 403
  })
}

test "a try that can't be saved gets no answer, and one that's repeated is spent once"
    with scenarios {
  with_server(() => {
    Staffed { ann, bo, north, .. } = staffed()
    confirmation = "{north}/confirmation"
    expect ann.put("{north}/return", figures(9, 0)).status() == 204
    set_disk_fault(:full)
    for red in [1, 9] {
      expect bo.post(confirmation, figures(red, 0)).status() == 507
    }

    set_disk_fault(:ok)

    for (red, answer) in [(1, "figures_differ"), (9, "confirmed")] {
      retrying = under("try-{red}", bo)
      answers = List.filled_by(4, _ => answer_to(retrying.post(confirmation, figures(red, 0))))
      expect answers == [answer, "already_done", "already_done", "already_done"]
    }
  })
}

test "a return shows that its submitter was dismissed, unless it's confirmed or locked"
    with scenarios {
  with_server(() => {
    Staffed { office, ann, bo, north, south, .. } = staffed()
    (right, wrong) = (figures(42, 7), figures(41, 7))
    for district in [north, south] { expect ann.put("{district}/return", right).status() == 204 }
    expect office.delete("{north}/officers/ann").status() == 204
    expect status_of(north) == "submitter_dismissed" and status_of(south) == "submitted"
    refused = bo.post("{north}/confirmation", right)
    expect refused.status() == 409 and refused.text_at("error") == "submitter_dismissed"
    expect office.get("{north}/tries").json_at("officers") == "[]"

    expect office.put("{north}/officers/ann", "").status() == 204
    expect status_of(north) == "submitted"
    expect answer_to(bo.post("{north}/confirmation", right)) == "confirmed"
    for _ in 0..3 {
      expect answer_to(bo.post("{south}/confirmation", wrong)) == "figures_differ"
    }

    for district in [north, south] {
      expect office.delete("{district}/officers/ann").status() == 204
    }

    expect status_of(north) == "confirmed" and status_of(south) == "locked"
    expect answer_to(bo.post("{south}/confirmation", right)) == "submitter_dismissed"
  })
}
