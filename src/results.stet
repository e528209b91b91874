// The routes that count an election and publish its result.
import error
import json
import server/http { Anyone, Request, Response, Staff }
import server/verbs { Verbs }
import ./access
import ./audit { Audited }
import ./faithful
import ./poll { Poll }
import ./publication { Publication, publish }
import ./state { Count, State, database }

pub fn add_routes(edit router: http.Router<Text>) {
  router.read("GET /elections/:id/result", show)
  router.with(http.Options { time_limit: 10m }, group => {
    group.write("POST /elections/:id/count", count)
  })
}

// The count is too slow to run inside a change, so the change checks that its closing time and its
// returns still stand. Asking again does no harm.
fn count(office: Staff<Text>, request: Request, id: Str) -> Response {
  counted = http.empty(204).header("location", "/elections/{id}/result")
  now = Clock.now()
  poll = database.read(request, state => poll_to_count(state, id, now)) else return counted
  audited = request.compute(() => audit.audited_count(poll))
  database.write(request, office, (state, tx) => {
    save(edit state, id, tx.now, audited)
    counted
  })
}

// Returns none if the election has been counted already.
pub fn poll_to_count(state: State, id: Str, now: Moment) -> Poll? {
  if state.counts.has(id) { none } else { some(access.open_returns(state, id, now)) }
}

fn save(edit state: State, id: Str, now: Moment, audited: Audited) {
  (poll, outcome) = (audited.poll, audited.outcome)
  if state.counts.has(id) { return }
  access.require_closed(state, id, now)
  if state.elections.get(id) != some(poll.election) {
    fail error.conflict("polling was extended during the count", code: "closing_changed")
  }

  if not state.has_confirmed(id, poll.votes) {
    fail error.conflict("a return changed during the count", code: "returns_changed")
  }

  state.counts.insert(id, Count { at: now, poll, outcome })
}

fn show(_: Anyone, request: Request, id: Str) -> Response {
  http.json(200, database.read(request, state => result_json(state, id)))
}

pub fn result_json(state: State, id: Str) -> Text {
  claim succeeds == (state.elections.row(id) is not none and state.counts.row(id) is not none)

  // Whoever reads the JSON finds this election's saved votes and outcome.
  claim if succeeds {
    state.counts.row(id) is some(saved)
      and json.try_decode<Publication>(result) is some(shown)
      and shown.id == id
      and faithful.shows(shown, saved.poll, saved.outcome)
  }

  if not state.elections.has(id) { fail error.not_found() }
  saved = state.counts.get(id)
    else fail error.conflict("the returns are sealed until the count", code: "sealed")
  json.encode(publish(id, saved))
}
