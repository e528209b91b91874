// The public list of how far each district's return has come. It shows no vote.
import error
import json { Json }
import server/http { Anyone, Request }
import server/verbs { Verbs }
import ./returns { may_try }
import ./state { DistrictKey, DistrictNumber, State, database, max_tries }

pub fn add_routes(edit router: http.Router<Text>) {
  router.read("GET /elections/:id/districts", show)
}

pub type Status = missing | submitted | submitter_dismissed | locked | confirmed

pub data DistrictStatus {
  number: DistrictNumber,
  name: Text,
  status: Status,
  before_extension: Bool = false,
}

pub DistrictStatus is Json { omits_defaults = true }
pub data Progress is Json { districts: List<DistrictStatus> }

fn status_of(state: State, key: DistrictKey) -> Status {
  // The office waits for a `submitted` return, so any other officer has to be able to confirm it.
  claim every user: Text {
    if state.returns.row(key)?.submitted_by != user {
      (result is :submitted) == may_try(state, user, key)
    }
  }

  // A lock comes before a dismissal on purpose, unlike in `returns.try_to_confirm`. The office
  // would answer `submitter_dismissed` by appointing the submitter again, which can't help a locked
  // return.
  sent = state.returns.get(key) else return :missing
  if sent.is_confirmed() {
    :confirmed
  } else if sent.tries == max_tries {
    :locked
  } else if not state.is_officer(key, sent.submitted_by) {
    :submitter_dismissed
  } else {
    :submitted
  }
}

fn show(_: Anyone, request: Request, id: Str) -> Progress {
  database.read(request, state => progress_of(state, id))
}

pub fn progress_of(state: State, id: Str) -> Progress {
  districts = error.found(state.elections.get(id)).districts
  Progress {
    districts: List.filled_by(districts.size, district => {
      DistrictStatus {
        number: district + 1,
        name: districts[district].name,
        status: status_of(state, (id, district)),
        before_extension: state.is_before_extension((id, district)),
      }
    }),
  }
}
