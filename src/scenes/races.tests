// Requests that overlap. `simulate(only: [], …)` tries them in many orders, with no faults.
import tasks
import server/scenarios { anonymous, move_clock, set_disk_fault, wait }
import ./helpers {
  Staffed, answer_to, figures, is_refusal, ready_to_count, staffed, status_of, under, with_server,
}

test "guesses that are sent at once get three answers between them" with scenarios {
  with_server(() => {
    Staffed { ann, bo, north, .. } = staffed()
    expect ann.put("{north}/return", figures(9, 0)).status() == 204
    answers = simulate(only: [], () => tasks.map([1, 2, 3, 4, 5], red => {
      answer_to(bo.post("{north}/confirmation", figures(red, 0)))
    }))

    expect answers.sorted()
      == ["figures_differ", "figures_differ", "figures_differ", "locked", "locked"]
  })
}

test "of guesses that are sent at once under one key, just one is compared" with scenarios {
  with_server(() => {
    Staffed { office, ann, bo, north, .. } = staffed()
    expect ann.put("{north}/return", figures(42, 7)).status() == 204
    answers = simulate(only: [], () => tasks.map([40, 41, 42], red => {
      answer_to(under("k1", bo).post("{north}/confirmation", figures(red, 7)))
    }))

    expect answers.count(answer => answer == "already_done") == 2
    expect office.get("{north}/tries").int_at("officers.0.tries") == 1
  })
}

test "a confirmation that races with a replacement never confirms the replacement" with scenarios {
  with_server(() => {
    staff = staffed()
    staff.send_in(staff.south, figures(1, 1))
    expect staff.ann.put("{staff.north}/return", figures(5, 4)).status() == 204
    (replaced, confirmed) = simulate(
      only: [],
      () => tasks.all(
        () => staff.ann.put("{staff.north}/return", figures(9, 0)).status(),
        () => staff.bo.post("{staff.north}/confirmation", figures(5, 4)).status(),
      ),
    )

    expect (replaced, confirmed) is (204, 409) | (409, 204)
    expect status_of(staff.north) == if confirmed == 204 { "confirmed" } else { "submitted" }
  })
}

test "a return that's discarded during the count is either counted or gone" with scenarios {
  with_server(() => {
    Staffed { office, election, north, .. } = ready_to_count()
    (first, second, discarded) = simulate(
      only: [],
      () => tasks.all(
        () => office.post("{election}/count", "").status(),
        () => office.post("{election}/count", "").status(),
        () => office.delete("{north}/return").status(),
      ),
    )

    result = anonymous().get("{election}/result").status()
    expect (first, second, discarded, result) is (204, 204, 409, 200) | (409, 409, 204, 409)
  })
}

// The slow disk lets the count open the returns before it can see the three writes.
test "a count that has begun is stopped by a corrected return" with scenarios {
  with_server(() => {
    Staffed { office, ann, bo, election, north, .. } = ready_to_count()
    corrected = figures(3_900, 5_100, ("Tiny", 200))
    set_disk_fault(:slow(2s))
    replies = tasks.map_index(4, step => {
      wait(100ms * step)
      match step {
        0 => office.delete("{north}/return")
        1 => ann.put("{north}/return", corrected)
        2 => bo.post("{north}/confirmation", corrected)
        else => office.post("{election}/count", "")
      }
    })

    set_disk_fault(:ok)
    expect replies[..3].all(reply => reply.status() == 204)
    expect is_refusal(replies[3], 409, "returns_changed")
    expect is_refusal(anonymous().get("{election}/result"), 409, "sealed")

    expect office.post("{election}/count", "").status() == 204
    published = anonymous().get("{election}/result")
    expect [0, 1].map(party => published.int_at("districts.0.entries.{party}.votes"))
      == [3_900, 5_100]
  })
}

test "of a count and an extension that race, just one succeeds" with scenarios {
  with_server(() => {
    staff = ready_to_count()
    (counted, extended) = simulate(
      only: [],
      () => tasks.all(
        () => staff.office.post("{staff.election}/count", ""),
        () => staff.extend_to("2027-03-01T20:00:00Z"),
      ),
    )

    result = anonymous().get("{staff.election}/result").status()
    if extended.status() == 200 {
      expect counted.text_at("error") == "polls_open" and result == 409
    } else {
      expect extended.text_at("error") == "counted" and counted.status() == 204 and result == 200
    }

    expect staff.shown().contains("extended_from") == (extended.status() == 200)
  })
}

// The slow disk lets the count open the returns before it can see the extension.
test "a count that has begun is stopped by an extension" with scenarios {
  with_server(() => {
    staff = ready_to_count()
    set_disk_fault(:slow(2s))
    (extended, counted) = tasks.all(
      () => staff.extend_to("2027-03-01T20:00:00Z"),
      () => {
        wait(1s)
        expect not staff.shown().contains("extended_from")
        staff.office.post("{staff.election}/count", "")
      },
    )

    set_disk_fault(:ok)
    expect extended.status() == 200 and counted.text_at("error") == "polls_open"
    expect anonymous().get("{staff.election}/result").text_at("error") == "sealed"
    move_clock(2h)
    expect staff.office.post("{staff.election}/count", "").status() == 204
  })
}

test "of extensions that are sent at once, the latest time stands" with scenarios {
  with_server(() => {
    staff = staffed()
    replies = simulate(
      only: [],
      () => tasks.map([20, 21, 19], hour => staff.extend_to("2027-03-01T{hour}:00:00Z")),
    )

    expect replies[1].text_at("closes_at") == "2027-03-01T21:00:00.000Z"
    expect replies[1].text_at("extended_from") == "2027-03-01T18:00:00.000Z"
    expect staff.shown() == replies[1].body
    expect replies.all(it => it.status() == 200 or it.text_at("error") == "earlier_closing")
  })
}
