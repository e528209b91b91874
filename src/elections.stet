// The routes for calling an election and looking one up.
import error
import format
import json { Json }
import server/http { Created, Reply, Request, Response, Staff }
import server/verbs { Verbs }
import ./election { Election }
import ./state { database }

pub fn add_routes(edit router: http.Router<Text>) {
  // allow(mass-assignment): the office sets every one of an election's terms.
  router.write("POST /elections", create)
}

data ElectionReply is Json { id: Text, election: format.Flat<Election> }

fn create(office: Staff<Text>, request: Request, election: Election) -> Response {
  database.write(request, office, (state, tx) => {
    error.check(tx.now < election.closes_at, "closes_at has already passed", code: "already_closed")
    id = tx.new_id()
    state.elections.insert(id, election)
    Created(ElectionReply { id, election: format.Flat { value: election } }).respond()
  })
}
