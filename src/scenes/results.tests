// Counting an election, and publishing its result.
import server/scenarios { anonymous, move_clock, power_loss, start }
import ./helpers {
  District, Staffed, appoint_officers, every_optional_term, figures, log_in, ready_to_count, sample,
  sign_up, staffed, with_server, with_tiny,
}

test "the count waits for polls to close, and for every district to confirm" with scenarios {
  with_server(() => {
    staff = staffed()
    count = "{staff.election}/count"
    staff.send_in(staff.north, figures(5, 4))
    staff.send_in(staff.south, figures(5, 4))
    move_clock(8h + 59m)
    expect staff.office.post(count, "").text_at("error") == "polls_open"

    move_clock(1m)
    expect staff.office.delete("{staff.south}/return").status() == 204
    expect staff.office.post(count, "").text_at("error") == "unconfirmed_returns"
    expect staff.bo.put("{staff.south}/return", figures(4, 5)).status() == 204
    expect staff.office.post(count, "").text_at("error") == "unconfirmed_returns"
    expect staff.ann.post("{staff.south}/confirmation", figures(4, 5)).status() == 204
    expect anonymous().get("{staff.election}/result").text_at("error") == "sealed"

    expect staff.ann.post(count, "").status() == 403
    expect staff.office.post(count, "").status() == 204
    expect anonymous().get("{staff.election}/result").int_at("districts.1.entries.1.votes") == 5
  })
}

test "a result is public and final, even through a power failure" with scenarios {
  with_server(() => {
    Staffed { office, ann, election, north, .. } = ready_to_count()
    expect office.post("{election}/count", "").status() == 204
    published = anonymous().get("{election}/result")
    expect published.text_at("outcome") == "awarded"
    expect published.int_at("parties.0.seats") == 3 and published.int_at("parties.1.seats") == 4
    expect published.json_at("parties.2.qualifies") == "false"
    expect published.int_at("districts.0.entries.0.seats") == 2

    power_loss()
    start([])
    move_clock(-2h)
    sheet = "{north}/return"
    expect office.delete(sheet).text_at("error") == "counted"
    expect ann.put(sheet, figures(1, 1, ("Tiny", 1))).text_at("error") == "counted"
    expect office.post("{election}/count", "").status() == 204
    expect anonymous().get("{election}/result").body == published.body
  })
}

// The JSON is written afresh for each request, so an edit to its form would change old results.
test "a result's JSON keeps its form" with scenarios {
  with_server(() => {
    Staffed { office, election, .. } = ready_to_count()
    expect office.post("{election}/count", "").status() == 204
    published = anonymous().get("{election}/result")
    expect published.header("content-type") == "application/json"
    expect published.body
      == `{"id":"`
        + election.trim_prefix("/elections/")
        + `",`
        + `"counted_at":"`
        + published.text_at("counted_at")
        + `",`
        + `"name":"Assembly","outcome":"awarded","explanation":"`
        + published.text_at("explanation")
        + `",`
        + `"has_ties":false,"threshold_percent":5.00,"total_votes":15000,"overall_divisor":"2000",`
        + `"parties":[{"name":"Red","votes":6400,"qualifies":true,"seats":3,"divisor":"1"},`
        + `{"name":"Blue","votes":8300,"qualifies":true,"seats":4,"divisor":"1"},`
        + `{"name":"Tiny","votes":300,"qualifies":false,"seats":0}],`
        + `"districts":[{"name":"North","seats":4,"divisor":"2300","entries":[`
        + `{"party":"Red","votes":5100,"seats":2},{"party":"Blue","votes":3900,"seats":2},`
        + `{"party":"Tiny","votes":200,"seats":0}]},`
        + `{"name":"South","seats":3,"divisor":"2000","entries":[`
        + `{"party":"Red","votes":1300,"seats":1},{"party":"Blue","votes":4400,"seats":2},`
        + `{"party":"Tiny","votes":100,"seats":0}]}]}`
    expect published.text_at("counted_at").starts_with("2027-03-01T18:00:")
  })
}

test "the optional terms outlast a restart before the count, and their result one after it"
    with scenarios {
  with_server(() => {
    office = log_in("office")
    terms = sample(
      threshold_percent: "15",
      districts: [("City", 6), ("Vale", 2), ("Peak", 1)],
      parties: ["Red", "Blue", "Green"],
      more: every_optional_term,
    )
    created = office.post("/elections", terms)
    staff = appoint_officers(office, sign_up("ann"), sign_up("bo"), created)
    election = staff.election
    for at, (red, blue, green) in [(3_603, 2_400, 0), (600, 800, 0), (100, 150, 300)] {
      staff.send_in(District { election, number: at + 1 }, figures(red, blue, ("Green", green)))
    }

    power_loss()
    start([])
    expect anonymous().get(election).body == created.body
    move_clock(9h)
    expect office.post("{election}/count", "").status() == 204
    published = anonymous().get("{election}/result")
    expect published.body.cut_text(`"has_ties":`).1
      == `false,"threshold_percent":15.00,"district_threshold_percent":30.00,"vote_per_seat":true,`
        + `"leader_gets_seat":true,"total_votes":7953,"total_voters":2251,"overall_divisor":"250",`
        + `"parties":[{"name":"Red","votes":4303,"voters":1001,"reached_in":["City","Vale"],`
        + `"qualifies":true,"minimum_seats":1,"seats":4,"divisor":"1.1"},`
        + `{"name":"Blue","votes":3350,"voters":950,"reached_in":["City","Vale"],`
        + `"qualifies":true,"minimum_seats":1,"seats":4,"divisor":"0.8"},`
        + `{"name":"Green","votes":300,"voters":300,"reached_in":["Peak"],`
        + `"qualifies":true,"minimum_seats":1,"seats":1,"divisor":"1"}],`
        + `"districts":[{"name":"City","seats":6,"leaders":["Red"],"divisor":"1000","entries":[`
        + `{"party":"Red","votes":3603,"voters":601,"seats":3},`
        + `{"party":"Blue","votes":2400,"voters":400,"seats":3},`
        + `{"party":"Green","votes":0,"voters":0,"seats":0}]},`
        + `{"name":"Vale","seats":2,"leaders":["Blue"],"divisor":"1000","entries":[`
        + `{"party":"Red","votes":600,"voters":300,"seats":1},`
        + `{"party":"Blue","votes":800,"voters":400,"seats":1},`
        + `{"party":"Green","votes":0,"voters":0,"seats":0}]},`
        + `{"name":"Peak","seats":1,"leaders":["Green"],"divisor":"2000","entries":[`
        + `{"party":"Red","votes":100,"voters":100,"seats":0},`
        + `{"party":"Blue","votes":150,"voters":150,"seats":0},`
        + `{"party":"Green","votes":300,"voters":300,"seats":1}]}]}`

    power_loss()
    start([])
    expect anonymous().get("{election}/result").body == published.body
  })
}

test "an impossible case is published with its reason" with scenarios {
  with_server(() => {
    staff = staffed(sample(parties: with_tiny))
    staff.send_in(staff.north, figures(900, 100, ("Tiny", 0)))
    staff.send_in(staff.south, figures(0, 0, ("Tiny", 10)))
    move_clock(9h)
    expect staff.office.post("{staff.election}/count", "").status() == 204
    published = anonymous().get("{staff.election}/result")
    expect published.text_at("outcome") == "impossible"
    expect published.json_at("shortage")
      == `{"districts":["South"],"seats_to_fill":3,"parties":["Tiny"],"seats_available":0}`
  })
}
