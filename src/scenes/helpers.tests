// What the scenes in this folder and in main.tests share. A scene runs the real server on a
// simulated network, disk and clock, which starts just after 09:00 on 2027-03-01.
import json
import server/scenarios { Reply, TestClient, anonymous, as_user, move_clock }
import ../main

pub const office_settings: [Str] = ["OFFICE_NAME=office", "OFFICE_PASSWORD=office password"]

pub fn with_server(scene: fn()) { scenarios.run(main.main, settings: office_settings, scene) }

pub fn sign_up(name: Str) -> TestClient {
  as_user(name).with_login(anonymous().post("/join", "name={name}&password={name}+password", :form))
}

pub fn log_in(name: Str) -> TestClient {
  as_user(name)
    .with_login(anonymous().post("/login", "name={name}&password={name}+password", :form))
}

pub fn under(key: Str, client: TestClient) -> TestClient {
  client.with_header("idempotency-key", key)
}

// Returns "confirmed", or the code of the refusal.
pub fn answer_to(reply: Reply) -> Text {
  if reply.status() == 204 { "confirmed" } else { reply.text_at("error") }
}

pub fn is_refusal(reply: Reply, status: Int, code: Str) -> Bool {
  reply.status() == status and reply.text_at("error") == code
}

// The body that calls the sample election, in which a test can change any part. `more` has the name
// and the JSON of each further field.
pub fn sample(
  closes_at: Str = "2027-03-01T18:00:00Z",
  threshold_percent: Str = "5",
  districts: [(Str, Int)] = [("North", 4), ("South", 3)],
  parties: [Str] = ["Red", "Blue"],
  more: [(Str, Str)] = [],
) -> Text {
  var body = json.object()
    .put("name", "Assembly")
    .put("closes_at", closes_at)
    .raw("threshold_percent", threshold_percent)
    .raw_list("districts", districts.map(((name, seats)) => {
      json.object().put("name", name).put("seats", seats).finish()
    }))
    .raw_list("parties", parties.map(party => json.quote(party)))
  for (field, value) in more { body = body.raw(field, value) }
  body.finish()
}

// For the tests that need a third party.
pub const with_tiny: [Str] = ["Red", "Blue", "Tiny"]

pub const every_optional_term: [(Str, Str)] = [
  ("district_threshold_percent", "30"),
  ("vote_per_seat", "true"),
  ("leader_gets_seat", "true"),
]

// The body of a submission or a confirmation. The parties aren't in the election's order, since
// their votes have to go by name.
pub fn figures(red: Int, blue: Int, third: (Str, Int)? = none) -> Text {
  var votes = json.object()
  if third is some((party, count)) { votes = votes.put(party, count) }
  json.object().object("votes", votes.put("Blue", blue).put("Red", red)).finish()
}

// Calls the sample election, and returns its path.
pub fn call_election(office: TestClient) -> Text {
  "/elections/{office.post("/elections", sample()).text_at("id")}"
}

// In a string this is the district's path, as in "{north}/return".
pub data District { election: Text, number: Int }

pub District is Shown {
  fn text(self) -> Text { "{@election}/districts/{@number}" }
}

pub fn status_of(district: District) -> Text {
  anonymous().get("{district.election}/districts").text_at("districts.{district.number - 1}.status")
}

// Ann and Bo are the officers of all its districts. `north` and `south` are the first two.
pub data Staffed {
  office: TestClient,
  ann: TestClient,
  bo: TestClient,
  election: Text,
  north: District,
  south: District,
}

// `called` is the reply with which the election was called.
pub fn appoint_officers(
  office: TestClient,
  ann: TestClient,
  bo: TestClient,
  called: Reply,
) -> Staffed {
  election = "/elections/{called.text_at("id")}"
  districts =
    List.filled_by(called.int_at("districts.size"), at => District { election, number: at + 1 })
  for district in districts {
    for officer in [ann, bo] {
      expect office.put("{district}/officers/{officer.name}", "").status() == 204
    }
  }

  Staffed { office, ann, bo, election, north: districts[0], south: districts[1] }
}

pub fn staffed(terms: Str = sample()) -> Staffed {
  (office, ann, bo) = (log_in("office"), sign_up("ann"), sign_up("bo"))
  appoint_officers(office, ann, bo, office.post("/elections", terms))
}

// Another election with the same people.
pub fn Staffed.another(self, terms: Str = sample()) -> Staffed {
  appoint_officers(@office, @ann, @bo, @office.post("/elections", terms))
}

// Ann submits the votes, and Bo confirms them.
pub fn Staffed.send_in(self, district: District, votes: Str) {
  expect @ann.put("{district}/return", votes).status() == 204
  expect @bo.post("{district}/confirmation", votes).status() == 204
}

// Both returns are confirmed, and polls have closed.
pub fn ready_to_count() -> Staffed {
  staff = staffed(sample(parties: with_tiny))
  staff.send_in(staff.north, figures(5_100, 3_900, ("Tiny", 200)))
  staff.send_in(staff.south, figures(1_300, 4_400, ("Tiny", 100)))
  move_clock(9h)
  staff
}

// The body of an extension.
pub fn closing(time: Str) -> Text { json.object().put("closes_at", time).finish() }

pub fn Staffed.extend_to(self, time: Str) -> Reply {
  @office.post("{@election}/extension", closing(time))
}

// The election as anyone sees it.
pub fn Staffed.shown(self) -> Text { anonymous().get(@election).body }

// Everything that anyone can read about an election, without the election's id.
pub fn Staffed.sights(self) -> List<Text> {
  paths = ["", "/districts", "/result"].map(end => "{@election}{end}")
    + ["return", "tries", "officers"].map(end => "{@north}/{end}")
  [@office, @ann, @bo, anonymous()].flat_map(reader => paths.map(path => {
    reply = reader.get(path)
    "{reply.status()} {reply.body.replace(@election.trim_prefix("/elections/"), "ID")}"
  }))
}
