// The routes for calling an election, extending its polling and looking one up.
import error
import format
import json { Json }
import server/http { Anyone, Created, Reply, Request, Response, Staff }
import server/store
import server/verbs { Verbs }
import ./access
import ./election { Districts, Election, Name, Parties, Percent }
import ./state { State, database }

pub fn add_routes(edit router: http.Router<Text>) {
  router.write("POST /elections", create)
  router.write("POST /elections/:id/extension", extend)
  router.read("GET /elections", list)
  router.read("GET /elections/:id", show)
}

pub data ElectionReply is Json { id: Text, election: format.Flat<Election> }

// An Election as the office sends it, where any of the optional terms may be `false`.
data NewElection is Json {
  name: Name,
  closes_at: Moment,
  threshold_percent: Percent,
  district_threshold_percent: PercentOrFalse = PercentOrFalse { percent: none },
  vote_per_seat: Bool = false,
  leader_gets_seat: Bool = false,
  districts: Districts,
  parties: Parties,
}

data PercentOrFalse { percent: Percent? }

PercentOrFalse is StandIn {
  fn stand_in(self) -> json.RawJson { json.encode_raw(@percent else return json.encode_raw(false)) }

  rejection = "must be false, or 0 to 100 with at most 2 digits after the point"

  fn from_stand_in(take sent: json.RawJson) -> PercentOrFalse? {
    if json.try_decode<Bool>(sent.text()) == false { return PercentOrFalse { percent: none } }
    PercentOrFalse { percent: try json.try_decode<Percent>(sent.text()) }
  }
}

fn create(office: Staff<Text>, request: Request, new: NewElection) -> Response {
  election = Election {
    name: new.name,
    closes_at: new.closes_at,
    threshold_percent: new.threshold_percent,
    district_threshold_percent: new.district_threshold_percent.percent,
    vote_per_seat: new.vote_per_seat,
    leader_gets_seat: new.leader_gets_seat,
    districts: new.districts,
    parties: new.parties,
  }

  database.write(request, office, (state, tx) => {
    id = tx.new_id()
    Created(add_election(edit state, id, tx.now, election)).respond()
  })
}

pub fn add_election(edit state: State, id: Str, now: Moment, election: Election) -> ElectionReply {
  require_future(election.closes_at, now)
  state.elections.insert(id, election)
  ElectionReply { id, election: format.Flat { value: election } }
}

fn require_future(closes_at: Moment, now: Moment) {
  error.check(now < closes_at, "closes_at has already passed", code: "already_closed")
}

data Extension is Json { closes_at: Moment }

fn extend(office: Staff<Text>, request: Request, id: Str, extension: Extension) -> Response {
  database.write(request, office, (state, tx) => {
    http.json_of(200, extend_polling(edit state, id, tx.now, extension.closes_at))
  })
}

pub fn extend_polling(edit state: State, id: Str, now: Moment, closes_at: Moment) -> ElectionReply {
  claim succeeds
    == ((old state).elections.row(id) is some(was)
      and now < closes_at
      and (closes_at - now <= 168h or closes_at - was.closes_at <= 168h)
      and (was.closes_at == closes_at
        or (was.closes_at < closes_at and (old state).counts.row(id) is none)))
  claim if succeeds {
    state.elections.row(id) is some(saved)
      and saved.closes_at == closes_at
      and result.election.value == saved
  }

  // No district has to send in its figures again, and no other election is touched.
  claim identical(state.officers, old state.officers)
    and identical(state.returns, old state.returns)
    and identical(state.tallies, old state.tallies)
    and every other: Text {
      if other != id {
        state.elections.row(other) == (old state).elections.row(other)
      }
    }

  election = error.found(state.elections.get(id))
  require_future(closes_at, now)
  error.check(
    election.closes_at <= closes_at,
    "closes_at is earlier than the present closing time",
    code: "earlier_closing",
  )
  error.check(
    closes_at - max(now, election.closes_at) <= 168h,
    "closes_at is more than 168 hours after both now and the present closing time",
    code: "too_far",
  )

  if closes_at != election.closes_at {
    access.require_uncounted(state, id)
    extended_from = election.extended_from else election.closes_at
    extensions = election.extensions + 1
    state.elections.put(id, Election { ..election, closes_at, extended_from, extensions })
  }

  terms_of(state, id)
}

fn show(_: Anyone, request: Request, id: Str) -> ElectionReply {
  database.read(request, state => terms_of(state, id))
}

pub fn terms_of(state: State, id: Str) -> ElectionReply {
  ElectionReply { id, election: format.Flat { value: error.found(state.elections.get(id)) } }
}

pub type PageSize = Int where 1 <= it <= 200
pub data Wanted is http.Query { from: Text = "", limit: PageSize = 50 }

pub data Summary { id: Text, name: Text, closes_at: Moment }
pub data Listing { elections: List<Summary>, next: Text? }
Listing is Json { writes_null = true }

fn list(_: Anyone, request: Request, wanted: Wanted) -> Listing {
  database.read(request, state => listing(state.elections, wanted))
}

pub fn listing(elections: store.Table<Text, Election>, wanted: Wanted) -> Listing {
  page = elections.all().page(wanted.from, wanted.limit, (id, election) => {
    Summary { id, name: election.name, closes_at: election.closes_at }
  })

  Listing { elections: page.items, next: page.next }
}
