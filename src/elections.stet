// The routes for calling an election and looking one up.
import error
import format
import json { Json }
import server/http { Anyone, Created, Reply, Request, Response, Staff }
import server/store
import server/verbs { Verbs }
import ./election { Election }
import ./state { State, database }

pub fn add_routes(edit router: http.Router<Text>) {
  // allow(mass-assignment): the office sets every one of an election's terms.
  router.write("POST /elections", create)
  router.read("GET /elections", list)
  router.read("GET /elections/:id", show)
}

pub data ElectionReply is Json { id: Text, election: format.Flat<Election> }

fn create(office: Staff<Text>, request: Request, election: Election) -> Response {
  database.write(request, office, (state, tx) => {
    id = tx.new_id()
    Created(add_election(edit state, id, tx.now, election)).respond()
  })
}

pub fn add_election(edit state: State, id: Str, now: Moment, election: Election) -> ElectionReply {
  error.check(now < election.closes_at, "closes_at has already passed", code: "already_closed")
  state.elections.insert(id, election)
  ElectionReply { id, election: format.Flat { value: election } }
}

fn show(_: Anyone, request: Request, id: Str) -> ElectionReply {
  database.read(request, state => terms_of(state, id))
}

pub fn terms_of(state: State, id: Str) -> ElectionReply {
  ElectionReply { id, election: format.Flat { value: error.found(state.elections.get(id)) } }
}

pub type PageSize = Int where 1 <= it <= 200
pub data Wanted is http.Query { from: Text = "", limit: PageSize = 50 }

pub data Summary { id: Text, name: Text, closes_at: Moment }
pub data Listing { elections: List<Summary>, next: Text? }
Listing is Json { writes_null = true }

fn list(_: Anyone, request: Request, wanted: Wanted) -> Listing {
  database.read(request, state => listing(state.elections, wanted))
}

pub fn listing(elections: store.Table<Text, Election>, wanted: Wanted) -> Listing {
  page = elections.all().page(wanted.from, wanted.limit, (id, election) => {
    Summary { id, name: election.name, closes_at: election.closes_at }
  })

  Listing { elections: page.items, next: page.next }
}
