// These tests run the real server on a simulated network, disk and clock, which starts just after
// 09:00 on 2027-03-01.
import json
import tasks
import server/access_test { Customer }
import server/request_search
import server/scenarios {
  Reply, anonymous, checkpoint, move_clock, power_loss, set_disk_fault, start, wait,
}
import ./scenes/helpers {
  Staffed, answer_to, appoint_officers, closing, every_optional_term, figures, log_in,
  ready_to_count, sample, sign_up, staffed, status_of, under, with_server,
}

test "guesses that are sent at once get three answers between them" with scenarios {
  with_server(() => {
    Staffed { ann, bo, north, .. } = staffed()
    expect ann.put("{north}/return", figures(9, 0)).status() == 204
    answers = simulate(only: [], () => tasks.map([1, 2, 3, 4, 5], red => {
      answer_to(bo.post("{north}/confirmation", figures(red, 0)))
    }))

    expect answers.sorted()
      == ["figures_differ", "figures_differ", "figures_differ", "locked", "locked"]
  })
}

test "an extension moves the closing time, and shows the one that was first called" with scenarios {
  with_server(() => {
    staff = staffed(sample(closes_at: "2099-03-01T18:00:00Z"))
    called = staff.shown()
    expect not called.contains("extended_from")
    same = staff.extend_to("2099-03-01T19:00:00+01:00")
    expect same.status() == 200 and same.body == called and staff.shown() == called

    first_time = `"2099-03-01T18:00:00.000Z"`
    for (sent, closes_at) in [
      ("2099-03-01T21:30:00+01:00", "2099-03-01T20:30:00.000Z"),
      ("2099-03-02T18:00:00Z", "2099-03-02T18:00:00.000Z"),
      ("2099-03-02T18:00:00Z", "2099-03-02T18:00:00.000Z"),
    ] {
      expected = called.replace(first_time, "\"{closes_at}\",\"extended_from\":{first_time}")
      extended = staff.extend_to(sent)
      expect extended.status() == 200 and extended.body == expected and staff.shown() == expected
      listed = anonymous().get("/elections")
      expect listed.text_at("elections.0.closes_at") == closes_at
      expect not listed.contains("extended_from")
    }

    before_restart = staff.shown()
    power_loss()
    start([])
    expect staff.shown() == before_restart
  })
}

test "an extension that's refused changes nothing" with scenarios {
  with_server(() => {
    staff = staffed(sample(closes_at: "2099-03-01T18:00:00Z"))
    Staffed { office, ann, election, .. } = staff
    extended = staff.extend_to("2099-03-02T18:00:00Z")
    for (time, code) in [
      ("2099-03-02T17:59:59Z", "earlier_closing"),
      ("2020-01-01T00:00:00Z", "already_closed"),
    ] {
      refused = staff.extend_to(time)
      expect refused.status() == 400 and refused.text_at("error") == code
    }

    (extension, good) = ("{election}/extension", closing("2099-03-03T18:00:00Z"))
    for (path, body, field) in [
      (extension, "\{}", "closes_at"),
      (extension, `{"closes_at": null}`, "closes_at"),
      (extension, closing("2099-03-03T18:00:00"), "closes_at"),
      (
        extension,
        `{"closes_at": "2099-03-03T18:00:00Z", "threshold_percent": 3}`,
        "threshold_percent",
      ),
      ("/elections", sample(more: [("extended_from", `"2027-03-01T17:00:00Z"`)]), "extended_from"),
    ] {
      refused = office.post(path, body)
      expect refused.status() == 400 and refused.text_at("field") == field
    }

    expect ann.post(extension, good).status() == 403
    expect anonymous().post(extension, good).status() == 401
    expect office.post("/elections/unknown/extension", good).status() == 404
    expect staff.shown() == extended.body
  })
}

fn is_too_far(reply: Reply) -> Bool {
  reply.status() == 400 and reply.text_at("error") == "too_far"
}

test "an extension goes at most a week past the closing time, and can be repeated" with scenarios {
  with_server(() => {
    staff = staffed(sample(closes_at: "2099-03-01T18:00:00Z"))
    expect staff.ann.put("{staff.north}/return", figures(5, 4)).status() == 204
    as_called = staff.sights()
    for time in ["2172-03-01T18:00:00Z", "2099-03-08T18:00:01Z"] {
      expect is_too_far(staff.extend_to(time)) and staff.sights() == as_called
    }

    for time in ["2099-03-08T18:00:00Z", "2099-03-15T18:00:00Z"] {
      expect staff.extend_to(time).status() == 200
    }
  })
}

test "once polls have closed, the week starts now, and is judged before the count" with scenarios {
  with_server(() => {
    ready = ready_to_count()
    is_counted = each(false, true)
    if is_counted {
      expect ready.office.post("{ready.election}/count", "").status() == 204
    }

    move_clock(24h * 30)
    staff = Staffed { ..ready, office: log_in("office") }
    expect is_too_far(staff.extend_to("2027-04-08T18:00:00Z"))

    in_six_days = staff.extend_to("2027-04-06T18:00:00Z")
    if is_counted {
      expect in_six_days.status() == 409 and in_six_days.text_at("error") == "counted"
    } else {
      expect in_six_days.status() == 200
    }
  })
}

test "an extension after polls have closed puts off the count, and keeps the returns"
    with scenarios {
  with_server(() => {
    staff = staffed()
    Staffed { office, election, north, south, .. } = staff
    staff.send_in(north, figures(5_100, 3_900))
    staff.send_in(south, figures(900, 4_800))
    move_clock(9h)
    expect staff.extend_to("2027-03-01T18:00:00Z").text_at("error") == "already_closed"
    expect staff.extend_to("2027-03-01T18:00:30Z").status() == 200
    expect status_of(north) == "confirmed" and status_of(south) == "confirmed"

    early = office.post("{election}/count", "")
    expect early.status() == 409 and early.text_at("error") == "polls_open"
    expect early.text_at("message").contains("2027-03-01T18:00:30.000Z")
    sealed = anonymous().get("{election}/result")
    expect sealed.status() == 409 and sealed.text_at("error") == "sealed"

    move_clock(30s)
    expect office.post("{election}/count", "").status() == 204
    published = anonymous().get("{election}/result")
    expect published.int_at("parties.0.seats") == 3 and published.int_at("parties.1.seats") == 4
    for (district, party, seats) in [(0, 0, 2), (0, 1, 2), (1, 0, 1), (1, 1, 2)] {
      expect published.int_at("districts.{district}.entries.{party}.seats") == seats
    }

    expect not published.contains("extended_from")
  })
}

// Returns the names of the districts that have `before_extension`, which is never shown as false.
fn Staffed.marked(self) -> List<Text> {
  districts = anonymous().get("{@election}/districts")
  expect not districts.contains(`"before_extension":false`)
  [0, 1]
    .filter(at => districts.json_at("districts.{at}").contains(`"before_extension":true`))
    .map(at => districts.text_at("districts.{at}.name"))
}

test "a return that was submitted before the latest extension is marked" with scenarios {
  with_server(() => {
    staff = staffed()
    Staffed { office, ann, bo, election, north, south } = staff
    staff.send_in(north, figures(5_100, 3_900))
    expect staff.extend_to("2027-03-01T18:00:00Z").status() == 200 and staff.marked() == []
    expect staff.extend_to("2027-03-01T19:00:00Z").status() == 200 and staff.marked() == ["North"]
    expect ann.put("{south}/return", figures(900, 4_800)).status() == 204
    expect staff.marked() == ["North"]

    expect staff.extend_to("2027-03-01T20:00:00Z").status() == 200
    expect staff.marked() == ["North", "South"]
    expect bo.post("{south}/confirmation", figures(900, 4_800)).status() == 204
    expect staff.marked() == ["North", "South"]
    start([])
    expect staff.marked() == ["North", "South"]

    expect office.delete("{north}/return").status() == 204
    expect status_of(north) == "missing" and staff.marked() == ["South"]
    staff.send_in(north, figures(5_100, 3_900))
    expect staff.marked() == ["South"]

    move_clock(11h)
    expect office.post("{election}/count", "").status() == 204
    published = anonymous().get("{election}/result")
    expect published.int_at("parties.0.seats") == 3 and published.int_at("parties.1.seats") == 4
    expect staff.marked() == ["South"]
  })
}

type Position = Int where 0 <= it <= 1  // North or South
type Shift = earlier | same | later

type MarkStep =
  | submit(Position)
  | confirm(Position, is_right: Bool)
  | discard(Position)
  | extend(Shift)
  | extend_another_election
  | set_clock_back
  | crash

type MarkSteps = List<MarkStep> where it.size <= 16

test "whatever happens, just the returns from before an extension are marked" (steps: MarkSteps)
    with scenarios {
  with_server(() => {
    staff = staffed()
    another = staff.another()
    districts = [staff.north, staff.south]
    staff.send_in(staff.south, figures(42, 7))
    var closes_at = Moment.from_seconds(1_803_924_000)  // 18:00
    var is_marked: List<Bool?> = [none, false]          // none while there's no return
    for at, step in steps {
      match step {
        :submit(position) => if staff.ann.put("{districts[position]}/return", figures(42, 7))
              .status()
            == 204 {
          is_marked[position] = false
        }
        :confirm(position, is_right) => {
          _ = staff.bo.post(
            "{districts[position]}/confirmation",
            figures(if is_right { 42 } else { 41 }, 7),
          )
        }
        :discard(position) => {
          _ = staff.office.delete("{districts[position]}/return")
          is_marked[position] = none
        }
        :extend(:earlier) => expect staff.extend_to("{closes_at - 1ms}").status() == 400
        :extend(:same) => expect staff.extend_to("{closes_at}").status() == 200
        :extend(:later) => {
          closes_at += 1ms
          expect staff.extend_to("{closes_at}").status() == 200
          is_marked = is_marked.map(mark => mark.map(_ => true))
        }
        :extend_another_election =>
          expect another.extend_to("{closes_at + 1h * (at + 1)}").status() == 200
        :set_clock_back => move_clock(-2h)
        :crash => {
          power_loss()
          start([])
        }
      }

      marked = staff.marked()
      expect ["North", "South"].map(name => marked.has(name))
        == is_marked.map(mark => mark else false)
    }
  })
}

test "an extension renews no tries" with scenarios {
  with_server(() => {
    staff = staffed()
    Staffed { office, ann, bo, north, south, .. } = staff
    (right, wrong) = (figures(5, 4), figures(4, 5))
    for (district, misses) in [(north, 3), (south, 2)] {
      expect ann.put("{district}/return", right).status() == 204
      for _ in 0..misses {
        expect answer_to(bo.post("{district}/confirmation", wrong)) == "figures_differ"
      }
    }

    records =
      [north, south].flat_map(it => ["tries", "officers", "return"].map(end => "{it}/{end}"))
    as_before = records.map(path => office.get(path).body)
    expect staff.extend_to("2027-03-01T20:00:00Z").status() == 200
    expect records.map(path => office.get(path).body) == as_before
    expect status_of(north) == "locked" and status_of(south) == "submitted"

    refused = bo.post("{north}/confirmation", right)
    expect refused.status() == 409 and refused.text_at("error") == "locked"
    expect answer_to(bo.post("{south}/confirmation", wrong)) == "figures_differ"
    expect status_of(south) == "locked"
  })
}

test "an extension keeps the optional terms" with scenarios {
  with_server(() => {
    staff = staffed(sample(more: every_optional_term))
    extended = staff.extend_to("2027-03-01T20:00:00Z")
    expect extended.json_at("district_threshold_percent") == "30.00"
    expect extended.json_at("vote_per_seat") == "true"
    expect extended.json_at("leader_gets_seat") == "true"
    expect staff.shown() == extended.body
  })
}

test "a counted election can't be extended, even if the clock is set back" with scenarios {
  with_server(() => {
    staff = ready_to_count()
    expect staff.office.post("{staff.election}/count", "").status() == 204
    as_counted = staff.sights()
    expect staff.extend_to("2027-03-01T17:00:00Z").text_at("error") == "already_closed"
    for step in [0h, -2h] {
      move_clock(step)
      refused = staff.extend_to("2027-03-01T20:00:00Z")
      expect refused.status() == 409 and refused.text_at("error") == "counted"
    }

    expect staff.extend_to("2027-03-01T17:00:00Z").text_at("error") == "earlier_closing"
    expect staff.extend_to("2027-03-01T18:00:00Z").status() == 200
    expect staff.sights() == as_counted
  })
}

test "of guesses that are sent at once under one key, just one is compared" with scenarios {
  with_server(() => {
    Staffed { office, ann, bo, north, .. } = staffed()
    expect ann.put("{north}/return", figures(42, 7)).status() == 204
    answers = simulate(only: [], () => tasks.map([40, 41, 42], red => {
      answer_to(under("k1", bo).post("{north}/confirmation", figures(red, 7)))
    }))

    expect answers.count(answer => answer == "already_done") == 2
    expect office.get("{north}/tries").int_at("officers.0.tries") == 1
  })
}

test "a confirmation that races with a replacement never confirms the replacement" with scenarios {
  with_server(() => {
    staff = staffed()
    staff.send_in(staff.south, figures(1, 1))
    expect staff.ann.put("{staff.north}/return", figures(5, 4)).status() == 204
    (replaced, confirmed) = simulate(
      only: [],
      () => tasks.all(
        () => staff.ann.put("{staff.north}/return", figures(9, 0)).status(),
        () => staff.bo.post("{staff.north}/confirmation", figures(5, 4)).status(),
      ),
    )

    expect (replaced, confirmed) is (204, 409) | (409, 204)
    expect status_of(staff.north) == if confirmed == 204 { "confirmed" } else { "submitted" }
  })
}

test "a return that's sent back during the count is either counted or gone" with scenarios {
  with_server(() => {
    Staffed { office, election, north, .. } = ready_to_count()
    (first, second, sent_back) = simulate(
      only: [],
      () => tasks.all(
        () => office.post("{election}/count", "").status(),
        () => office.post("{election}/count", "").status(),
        () => office.delete("{north}/return").status(),
      ),
    )

    result = anonymous().get("{election}/result").status()
    expect (first, second, sent_back, result) is (204, 204, 409, 200) | (409, 409, 204, 409)
  })
}

test "of a count and an extension that race, just one succeeds" with scenarios {
  with_server(() => {
    staff = ready_to_count()
    (counted, extended) = simulate(
      only: [],
      () => tasks.all(
        () => staff.office.post("{staff.election}/count", ""),
        () => staff.extend_to("2027-03-01T20:00:00Z"),
      ),
    )

    result = anonymous().get("{staff.election}/result").status()
    if extended.status() == 200 {
      expect counted.text_at("error") == "polls_open" and result == 409
    } else {
      expect extended.text_at("error") == "counted" and counted.status() == 204 and result == 200
    }

    expect staff.shown().contains("extended_from") == (extended.status() == 200)
  })
}

// The slow disk lets the count open the returns before it can see the extension.
test "a count that has begun is stopped by an extension" with scenarios {
  with_server(() => {
    staff = ready_to_count()
    set_disk_fault(:slow(2s))
    (extended, counted) = tasks.all(
      () => staff.extend_to("2027-03-01T20:00:00Z"),
      () => {
        wait(1s)
        expect not staff.shown().contains("extended_from")
        staff.office.post("{staff.election}/count", "")
      },
    )

    set_disk_fault(:ok)
    expect extended.status() == 200 and counted.text_at("error") == "polls_open"
    expect anonymous().get("{staff.election}/result").text_at("error") == "sealed"
    move_clock(2h)
    expect staff.office.post("{staff.election}/count", "").status() == 204
  })
}

test "of extensions that are sent at once, the latest time stands" with scenarios {
  with_server(() => {
    staff = staffed()
    replies = simulate(
      only: [],
      () => tasks.map([20, 21, 19], hour => staff.extend_to("2027-03-01T{hour}:00:00Z")),
    )

    expect replies[1].text_at("closes_at") == "2027-03-01T21:00:00.000Z"
    expect replies[1].text_at("extended_from") == "2027-03-01T18:00:00.000Z"
    expect staff.shown() == replies[1].body
    expect replies.all(it => it.status() == 200 or it.text_at("error") == "earlier_closing")
  })
}

test "whatever fails, an extension that was acknowledged holds off the count" with scenarios {
  with_server(() => {
    staff = ready_to_count()
    extended = simulate(() => staff.extend_to("2027-03-01T20:00:00Z"))
    if extended.end is :status(200) {
      expect staff.shown() == extended.body
      expect staff.office.post("{staff.election}/count", "").text_at("error") == "polls_open"
    }

    retried = staff.extend_to("2027-03-01T20:00:00Z")
    expect retried.text_at("extended_from") == "2027-03-01T18:00:00.000Z"
  })
}

// This runs many times, each with a different crash, power loss or disk fault.
test "whatever fails, what was acknowledged is kept and the count can be finished" with scenarios {
  with_server(() => {
    staff = staffed()
    votes = figures(1_300, 4_400)
    staff.send_in(staff.north, figures(5_100, 3_900))
    move_clock(9h)
    (submitted, confirmed, counted) = simulate(
      () => (
        staff.ann.put("{staff.south}/return", votes),
        staff.bo.post("{staff.south}/confirmation", votes),
        staff.office.post("{staff.election}/count", ""),
      )
    )

    status = status_of(staff.south)
    if submitted.end is :status(204) { expect status != "missing" }
    if confirmed.end is :status(204) { expect status == "confirmed" }
    if counted.end is :status(204) {
      expect anonymous().get("{staff.election}/result").status() == 200
    }

    if status != "confirmed" { staff.send_in(staff.south, votes) }
    expect staff.office.post("{staff.election}/count", "").status() == 204
    expect anonymous().get("{staff.election}/result").int_at("parties.1.votes") == 8_300
  })
}

fn set_up_customer(name: Str) -> Customer {
  password = "{name} password"
  change = json.object().put("old_password", password).put("password", password).finish()
  _ = sign_up(name).post("/password", change)
  (office, first, second) = (log_in("office"), log_in(name), sign_up("{name}2"))
  open = appoint_officers(office, first, second, office.post("/elections", sample()))
  open.send_in(open.north, figures(50, 40))
  expect first.put("{open.south}/return", figures(50, 40)).status() == 204
  expect office.post("{close_another(open)}/count", "").status() == 204
  _ = close_another(open)
  Customer {
    people: [first, second],
    staff: [office],
    staff_only: [
      "POST /elections",
      "POST /elections/:id/count",
      "POST /elections/:id/extension",
      "/elections/:id/districts/:district/officers/*",
      "GET /elections/:id/districts/:district/tries",
      "GET DELETE /elections/:id/districts/:district/return",
    ],
  }
}

// Makes another election ready to count, and returns its path.
fn close_another(people: Staffed) -> Text {
  soon = Moment.from_ms(checkpoint().at) + 5s
  staff = people.another(sample(closes_at: "{soon}"))
  for district in [staff.north, staff.south] { staff.send_in(district, figures(50, 40)) }
  move_clock(5s)
  staff.election
}

const public_routes: List<access_test.Exception> = [
  :shared("GET /elections"),
  :shared("GET /elections/:id"),
  :shared("GET /elections/:id/districts"),
  :shared("GET /elections/:id/result"),
]

test "each route refuses those that it isn't for" with scenarios {
  set_time_limit(5m)
  access_test.run(with_server, set_up_customer, public_routes)
}

// This sends thousands of generated requests, and fails if one breaks a rule in state.stet, causes
// a panic or gets a 500.
test "no sequence of requests breaks a rule" (seed: request_search.Seed) with scenarios {
  request_search.run(with_server, seed, set_up_customer)
}
