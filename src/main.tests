// The scenes that cover the server as a whole: what survives a crash, who may use each route, and
// whether any requests can break a rule. Those on one subject are in scenes/.
import json
import server/access_test { Customer }
import server/request_search
import server/scenarios { anonymous, checkpoint, move_clock }
import ./scenes/helpers {
  Staffed, appoint_officers, figures, log_in, sample, sign_up, staffed, status_of, with_server,
}

// This runs many times, each with a different crash, power loss or disk fault. It doesn't find
// routes by itself. If a new one saves something that the count depends on, send it inside
// `simulate`, and expect that what it acknowledged is kept.
test "whatever fails, what was acknowledged is kept and the count can be finished" with scenarios {
  with_server(() => {
    staff = staffed()
    votes = figures(1_300, 4_400)
    staff.send_in(staff.north, figures(5_100, 3_900))
    move_clock(9h)
    (submitted, confirmed, counted) = simulate(
      () => (
        staff.ann.put("{staff.south}/return", votes),
        staff.bo.post("{staff.south}/confirmation", votes),
        staff.office.post("{staff.election}/count", ""),
      )
    )

    status = status_of(staff.south)
    if submitted.end is :status(204) { expect status != "missing" }
    if confirmed.end is :status(204) { expect status == "confirmed" }
    if counted.end is :status(204) {
      expect anonymous().get("{staff.election}/result").status() == 200
    }

    if status != "confirmed" { staff.send_in(staff.south, votes) }
    expect staff.office.post("{staff.election}/count", "").status() == 204
    expect anonymous().get("{staff.election}/result").int_at("parties.1.votes") == 8_300
  })
}

// The last two tests start from this, and find each route by themselves. A new route needs a line:
// - in `staff_only`, if it's only for the office
// - in `public_routes`, if anyone may use it on any election
// - among these requests, if a test reports that it couldn't make the route work
fn set_up_customer(name: Str) -> Customer {
  password = "{name} password"
  change = json.object().put("old_password", password).put("password", password).finish()
  _ = sign_up(name).post("/password", change)
  (office, first, second) = (log_in("office"), log_in(name), sign_up("{name}2"))
  open = appoint_officers(office, first, second, office.post("/elections", sample()))
  open.send_in(open.north, figures(50, 40))
  expect first.put("{open.south}/return", figures(50, 40)).status() == 204
  expect office.post("{close_another(open)}/count", "").status() == 204
  _ = close_another(open)
  Customer {
    people: [first, second],
    staff: [office],
    staff_only: [
      "POST /elections",
      "POST /elections/:id/count",
      "POST /elections/:id/extension",
      "/elections/:id/districts/:district/officers/*",
      "GET /elections/:id/districts/:district/tries",
      "GET DELETE /elections/:id/districts/:district/return",
    ],
  }
}

// Makes another election ready to count, and returns its path.
fn close_another(people: Staffed) -> Text {
  soon = Moment.from_ms(checkpoint().at) + 5s
  staff = people.another(sample(closes_at: "{soon}"))
  for district in [staff.north, staff.south] { staff.send_in(district, figures(50, 40)) }
  move_clock(5s)
  staff.election
}

const public_routes: List<access_test.Exception> = [
  :shared("GET /elections"),
  :shared("GET /elections/:id"),
  :shared("GET /elections/:id/districts"),
  :shared("GET /elections/:id/result"),
]

test "each route refuses those that it isn't for" with scenarios {
  set_time_limit(5m)
  access_test.run(with_server, set_up_customer, public_routes)
}

// This sends thousands of generated requests, and fails if one breaks a rule in state_rules.stet,
// causes a panic or gets a 500.
test "no sequence of requests breaks a rule" (seed: request_search.Seed) with scenarios {
  request_search.run(with_server, seed, set_up_customer)
}
