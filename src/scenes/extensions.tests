// Extending polling, and the mark that it leaves on earlier returns.
import server/scenarios { Reply, anonymous, move_clock, power_loss, start }
import ./helpers {
  Staffed, answer_to, closing, every_optional_term, figures, is_refusal, log_in, ready_to_count,
  sample, staffed, status_of, with_server,
}

test "an extension moves the closing time, and shows the one that was first called" with scenarios {
  with_server(() => {
    staff = staffed(sample(closes_at: "2099-03-01T18:00:00Z"))
    called = staff.shown()
    expect not called.contains("extended_from")
    same = staff.extend_to("2099-03-01T19:00:00+01:00")
    expect same.status() == 200 and same.body == called and staff.shown() == called

    first_time = `"2099-03-01T18:00:00.000Z"`
    for (sent, closes_at) in [
      ("2099-03-01T21:30:00+01:00", "2099-03-01T20:30:00.000Z"),
      ("2099-03-02T18:00:00Z", "2099-03-02T18:00:00.000Z"),
      ("2099-03-02T18:00:00Z", "2099-03-02T18:00:00.000Z"),
    ] {
      expected = called.replace(first_time, "\"{closes_at}\",\"extended_from\":{first_time}")
      extended = staff.extend_to(sent)
      expect extended.status() == 200 and extended.body == expected and staff.shown() == expected
      listed = anonymous().get("/elections")
      expect listed.text_at("elections.0.closes_at") == closes_at
      expect not listed.contains("extended_from")
    }

    before_restart = staff.shown()
    power_loss()
    start([])
    expect staff.shown() == before_restart
  })
}

test "an extension keeps the optional terms" with scenarios {
  with_server(() => {
    staff = staffed(sample(more: every_optional_term))
    extended = staff.extend_to("2027-03-01T20:00:00Z")
    expect extended.json_at("district_threshold_percent") == "30.00"
    expect extended.json_at("vote_per_seat") == "true"
    expect extended.json_at("leader_gets_seat") == "true"
    expect staff.shown() == extended.body
  })
}

test "an extension that's refused changes nothing" with scenarios {
  with_server(() => {
    staff = staffed(sample(closes_at: "2099-03-01T18:00:00Z"))
    Staffed { office, ann, election, .. } = staff
    extended = staff.extend_to("2099-03-02T18:00:00Z")
    for (time, code) in [
      ("2099-03-02T17:59:59Z", "earlier_closing"),
      ("2020-01-01T00:00:00Z", "already_closed"),
    ] {
      refused = staff.extend_to(time)
      expect refused.status() == 400 and refused.text_at("error") == code
    }

    (extension, good) = ("{election}/extension", closing("2099-03-03T18:00:00Z"))
    for (path, body, field) in [
      (extension, "\{}", "closes_at"),
      (extension, `{"closes_at": null}`, "closes_at"),
      (extension, closing("2099-03-03T18:00:00"), "closes_at"),
      (
        extension,
        `{"closes_at": "2099-03-03T18:00:00Z", "threshold_percent": 3}`,
        "threshold_percent",
      ),
      ("/elections", sample(more: [("extended_from", `"2027-03-01T17:00:00Z"`)]), "extended_from"),
    ] {
      refused = office.post(path, body)
      expect refused.status() == 400 and refused.text_at("field") == field
    }

    expect ann.post(extension, good).status() == 403
    expect anonymous().post(extension, good).status() == 401
    expect office.post("/elections/unknown/extension", good).status() == 404
    expect staff.shown() == extended.body
  })
}

fn is_too_far(reply: Reply) -> Bool { is_refusal(reply, 400, "too_far") }

test "an extension goes at most a week past the closing time, and can be repeated" with scenarios {
  with_server(() => {
    staff = staffed(sample(closes_at: "2099-03-01T18:00:00Z"))
    expect staff.ann.put("{staff.north}/return", figures(5, 4)).status() == 204
    as_called = staff.sights()
    for time in ["2172-03-01T18:00:00Z", "2099-03-08T18:00:01Z"] {
      expect is_too_far(staff.extend_to(time)) and staff.sights() == as_called
    }

    for time in ["2099-03-08T18:00:00Z", "2099-03-15T18:00:00Z"] {
      expect staff.extend_to(time).status() == 200
    }
  })
}

test "once polls have closed, an extension over a week from now is too far, counted or not"
    with scenarios {
  with_server(() => {
    ready = ready_to_count()
    is_counted = each(false, true)
    if is_counted {
      expect ready.office.post("{ready.election}/count", "").status() == 204
    }

    move_clock(24h * 30)
    staff = Staffed { ..ready, office: log_in("office") }
    expect is_too_far(staff.extend_to("2027-04-08T18:00:00Z"))

    in_six_days = staff.extend_to("2027-04-06T18:00:00Z")
    if is_counted {
      expect in_six_days.status() == 409 and in_six_days.text_at("error") == "counted"
    } else {
      expect in_six_days.status() == 200
    }
  })
}

test "a counted election can't be extended, even if the clock is set back" with scenarios {
  with_server(() => {
    staff = ready_to_count()
    expect staff.office.post("{staff.election}/count", "").status() == 204
    as_counted = staff.sights()
    expect staff.extend_to("2027-03-01T17:00:00Z").text_at("error") == "already_closed"
    for step in [0h, -2h] {
      move_clock(step)
      refused = staff.extend_to("2027-03-01T20:00:00Z")
      expect refused.status() == 409 and refused.text_at("error") == "counted"
    }

    expect staff.extend_to("2027-03-01T17:00:00Z").text_at("error") == "earlier_closing"
    expect staff.extend_to("2027-03-01T18:00:00Z").status() == 200
    expect staff.sights() == as_counted
  })
}

test "an extension after polls have closed puts off the count, and keeps the returns"
    with scenarios {
  with_server(() => {
    staff = staffed()
    Staffed { office, election, north, south, .. } = staff
    staff.send_in(north, figures(5_100, 3_900))
    staff.send_in(south, figures(900, 4_800))
    move_clock(9h)
    expect staff.extend_to("2027-03-01T18:00:00Z").text_at("error") == "already_closed"
    expect staff.extend_to("2027-03-01T18:00:30Z").status() == 200
    expect status_of(north) == "confirmed" and status_of(south) == "confirmed"

    early = office.post("{election}/count", "")
    expect early.status() == 409 and early.text_at("error") == "polls_open"
    expect early.text_at("message").contains("2027-03-01T18:00:30.000Z")
    sealed = anonymous().get("{election}/result")
    expect sealed.status() == 409 and sealed.text_at("error") == "sealed"

    move_clock(30s)
    expect office.post("{election}/count", "").status() == 204
    published = anonymous().get("{election}/result")
    expect published.int_at("parties.0.seats") == 3 and published.int_at("parties.1.seats") == 4
    for (district, party, seats) in [(0, 0, 2), (0, 1, 2), (1, 0, 1), (1, 1, 2)] {
      expect published.int_at("districts.{district}.entries.{party}.seats") == seats
    }

    expect not published.contains("extended_from")
  })
}

test "an extension renews no tries" with scenarios {
  with_server(() => {
    staff = staffed()
    Staffed { office, ann, bo, north, south, .. } = staff
    (right, wrong) = (figures(5, 4), figures(4, 5))
    for (district, misses) in [(north, 3), (south, 2)] {
      expect ann.put("{district}/return", right).status() == 204
      for _ in 0..misses {
        expect answer_to(bo.post("{district}/confirmation", wrong)) == "figures_differ"
      }
    }

    records =
      [north, south].flat_map(it => ["tries", "officers", "return"].map(end => "{it}/{end}"))
    as_before = records.map(path => office.get(path).body)
    expect staff.extend_to("2027-03-01T20:00:00Z").status() == 200
    expect records.map(path => office.get(path).body) == as_before
    expect status_of(north) == "locked" and status_of(south) == "submitted"

    refused = bo.post("{north}/confirmation", right)
    expect refused.status() == 409 and refused.text_at("error") == "locked"
    expect answer_to(bo.post("{south}/confirmation", wrong)) == "figures_differ"
    expect status_of(south) == "locked"
  })
}

test "whatever fails, an extension that was acknowledged holds off the count" with scenarios {
  with_server(() => {
    staff = ready_to_count()
    extended = simulate(() => staff.extend_to("2027-03-01T20:00:00Z"))
    if extended.end is :status(200) {
      expect staff.shown() == extended.body
      expect staff.office.post("{staff.election}/count", "").text_at("error") == "polls_open"
    }

    retried = staff.extend_to("2027-03-01T20:00:00Z")
    expect retried.text_at("extended_from") == "2027-03-01T18:00:00.000Z"
  })
}

// Returns the names of the districts that have `before_extension`, which is never shown as false.
fn Staffed.marked(self) -> List<Text> {
  districts = anonymous().get("{@election}/districts")
  expect not districts.contains(`"before_extension":false`)
  [0, 1]
    .filter(at => districts.json_at("districts.{at}").contains(`"before_extension":true`))
    .map(at => districts.text_at("districts.{at}.name"))
}

test "a return that was submitted before the latest extension is marked" with scenarios {
  with_server(() => {
    staff = staffed()
    Staffed { office, ann, bo, election, north, south } = staff
    staff.send_in(north, figures(5_100, 3_900))
    expect staff.extend_to("2027-03-01T18:00:00Z").status() == 200 and staff.marked() == []
    expect staff.extend_to("2027-03-01T19:00:00Z").status() == 200 and staff.marked() == ["North"]
    expect ann.put("{south}/return", figures(900, 4_800)).status() == 204
    expect staff.marked() == ["North"]

    expect staff.extend_to("2027-03-01T20:00:00Z").status() == 200
    expect staff.marked() == ["North", "South"]
    expect bo.post("{south}/confirmation", figures(900, 4_800)).status() == 204
    expect staff.marked() == ["North", "South"]
    start([])
    expect staff.marked() == ["North", "South"]

    expect office.delete("{north}/return").status() == 204
    expect status_of(north) == "missing" and staff.marked() == ["South"]
    staff.send_in(north, figures(5_100, 3_900))
    expect staff.marked() == ["South"]

    move_clock(11h)
    expect office.post("{election}/count", "").status() == 204
    published = anonymous().get("{election}/result")
    expect published.int_at("parties.0.seats") == 3 and published.int_at("parties.1.seats") == 4
    expect staff.marked() == ["South"]
  })
}

type Position = Int where 0 <= it <= 1  // North or South
type Shift = earlier | same | later

type MarkStep =
  | submit(Position)
  | confirm(Position, is_right: Bool)
  | discard(Position)
  | extend(Shift)
  | extend_another_election
  | set_clock_back
  | crash

type MarkSteps = List<MarkStep> where it.size <= 16

test "whatever happens, just the returns from before an extension are marked" (steps: MarkSteps)
    with scenarios {
  with_server(() => {
    staff = staffed()
    another = staff.another()
    districts = [staff.north, staff.south]
    staff.send_in(staff.south, figures(42, 7))
    var closes_at = Moment.from_seconds(1_803_924_000)  // 18:00
    var is_marked: List<Bool?> = [none, false]          // none while there's no return
    for at, step in steps {
      match step {
        :submit(position) => if staff.ann.put("{districts[position]}/return", figures(42, 7))
              .status()
            == 204 {
          is_marked[position] = false
        }
        :confirm(position, is_right) => {
          _ = staff.bo.post(
            "{districts[position]}/confirmation",
            figures(if is_right { 42 } else { 41 }, 7),
          )
        }
        :discard(position) => {
          _ = staff.office.delete("{districts[position]}/return")
          is_marked[position] = none
        }
        :extend(:earlier) => expect staff.extend_to("{closes_at - 1ms}").status() == 400
        :extend(:same) => expect staff.extend_to("{closes_at}").status() == 200
        :extend(:later) => {
          closes_at += 1ms
          expect staff.extend_to("{closes_at}").status() == 200
          is_marked = is_marked.map(mark => mark.map(_ => true))
        }
        :extend_another_election =>
          expect another.extend_to("{closes_at + 1h * (at + 1)}").status() == 200
        :set_clock_back => move_clock(-2h)
        :crash => {
          power_loss()
          start([])
        }
      }

      marked = staff.marked()
      expect ["North", "South"].map(name => marked.has(name))
        == is_marked.map(mark => mark else false)
    }
  })
}
