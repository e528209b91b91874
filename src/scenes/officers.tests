// Appointing and dismissing officers.
import server/scenarios
import ./helpers {
  District, Staffed, call_election, figures, log_in, sign_up, staffed, with_server,
}

test "the office appoints and dismisses a district's officers" with scenarios {
  with_server(() => {
    (office, ann) = (log_in("office"), sign_up("ann"))
    election = call_election(office)
    (north, south) = (District { election, number: 1 }, District { election, number: 2 })
    officers = "{south}/officers"
    expect ann.put("{officers}/ann", "").status() == 403
    expect office.put("{officers}/nobody", "").status() == 404
    expect office.put("{officers}/office", "").status() == 409
    for number in [0, 3] {
      expect office.put("{District { election, number }}/officers/ann", "").status() == 404
    }

    for name in ["ann", "ANN"] { expect office.put("{officers}/{name}", "").status() == 204 }
    expect office.get(officers).json_at("officers") == `["ann"]`
    expect office.get("{north}/officers").json_at("officers") == "[]"
    expect office.delete("{officers}/ann").status() == 204
    expect office.delete("{officers}/ann").status() == 404
    expect office.get(officers).json_at("officers") == "[]"
  })
}

test "an officer whose name is an email address can be appointed and dismissed" with scenarios {
  with_server(() => {
    (office, ann) = (log_in("office"), sign_up("ann@example.org"))
    north = District { election: call_election(office), number: 1 }
    expect office.put("{north}/officers/ann@example.org", "").status() == 204
    expect office.get("{north}/officers").json_at("officers") == `["ann@example.org"]`
    expect ann.put("{north}/return", figures(5, 4)).status() == 204
    expect office.delete("{north}/officers/ann@example.org").status() == 204
    expect ann.put("{north}/return", figures(5, 4)).status() == 403
  })
}

test "only a district's present officers can act for it" with scenarios {
  with_server(() => {
    Staffed { office, ann, bo, north, .. } = staffed()
    expect ann.put("{north}/return", figures(5, 4)).status() == 204
    expect office.delete("{north}/officers/ann").status() == 204
    for outsider in [ann, office, sign_up("cy")] {
      expect outsider.put("{north}/return", figures(5, 4)).status() == 403
      expect outsider.post("{north}/confirmation", figures(5, 4)).status() == 403
    }

    expect bo.post("{north}/confirmation", figures(5, 4)).text_at("error") == "submitter_dismissed"
  })
}
