// Calling an election, and looking one up.
import server/scenarios { anonymous }
import ./helpers { log_in, sample, sign_up, with_server }

test "only the office calls an election" with scenarios {
  with_server(() => {
    expect anonymous().post("/elections", sample()).status() == 401
    expect sign_up("ann").post("/elections", sample()).status() == 403
    created = log_in("office").post("/elections", sample())
    expect created.status() == 201 and created.text_at("districts.1.name") == "South"
  })
}

test "anyone can list the elections and read their terms" with scenarios {
  with_server(() => {
    office = log_in("office")
    ids = List.filled_by(3, _ => office.post("/elections", sample()).text_at("id"))
    first = anonymous().get("/elections?limit=2")
    expect first.int_at("elections.size") == 2 and first.text_at("elections.0.id") == ids[0]
    rest = anonymous().get("/elections?from={first.text_at("next")}")
    expect rest.int_at("elections.size") == 1 and rest.json_at("next") == "null"
    expect anonymous().get("/elections/{ids[1]}").text_at("parties.1") == "Blue"
    expect anonymous().get("/elections/unknown").status() == 404
  })
}

test "a page lists 50 elections, unless it's given a limit from 1 to 200" with scenarios {
  with_server(() => {
    office = log_in("office")
    ids = List.filled_by(51, _ => office.post("/elections", sample()).text_at("id"))
    first = anonymous().get("/elections")
    expect first.int_at("elections.size") == 50
    rest = anonymous().get("/elections?from={first.text_at("next")}")
    expect rest.int_at("elections.size") == 1 and rest.text_at("elections.0.id") == ids[50]
    expect rest.json_at("next") == "null"
    expect [0, 1, 200, 201].map(limit => anonymous().get("/elections?limit={limit}").status())
      == [400, 200, 200, 400]
  })
}

test "terms that make no sense are refused" with scenarios {
  with_server(() => {
    office = log_in("office")
    for bad in [
      sample(closes_at: "2027-03-01T08:00:00Z"),
      sample(threshold_percent: "100.01"),
      sample(threshold_percent: "-1"),
      sample(districts: [("North", 0), ("South", 3)]),
      sample(districts: [("North", 2_998), ("South", 3)]),
      sample(districts: [("North", 4), ("north", 3)]),
      sample(districts: []),
      sample(parties: ["Red", "RED"]),
      sample(parties: ["Red", ""]),
      sample(parties: ["Red", "Blue "]),
      sample(parties: ["Red", "Bl\nue"]),
      sample(parties: []),
    ] {
      expect office.post("/elections", bad).status() == 400
    }
  })
}

test "an optional term is shown just if it's in use" with scenarios {
  with_server(() => {
    office = log_in("office")
    for (field, sent, shown) in [
      ("vote_per_seat", "true", "true"),
      ("leader_gets_seat", "true", "true"),
      ("district_threshold_percent", "30.01", "30.01"),
      ("district_threshold_percent", "0", "0.00"),
      ("district_threshold_percent", `"100"`, "100.00"),
    ] {
      created = office.post("/elections", sample(more: [(field, sent)]))
      expect created.status() == 201 and created.json_at(field) == shown
      expect anonymous().get("/elections/{created.text_at("id")}").body == created.body

      off = office.post("/elections", sample(more: [(field, "false")]))
      plain = office.post("/elections", sample())
      expect off.body.replace(off.text_at("id"), plain.text_at("id")) == plain.body
      expect not plain.contains(field)
    }
  })
}

test "a bad value for an optional term is refused by its name" with scenarios {
  with_server(() => {
    office = log_in("office")
    for (field, values) in [
      ("vote_per_seat", [`"yes"`, "1", "null"]),
      ("leader_gets_seat", [`"true"`, "0", "null"]),
      ("district_threshold_percent", ["100.01", "4.999", "-1", "true", "null"]),
    ] {
      for value in values {
        refused = office.post("/elections", sample(more: [(field, value)]))
        expect refused.status() == 400 and refused.text_at("field") == field
      }
    }
  })
}
