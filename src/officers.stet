// The routes by which the office says who a district's officers are.
import error
import json { Json }
import server/http { Request, Response, Staff }
import server/members { Member }
import server/saved_state { Tx }
import server/verbs { Verbs }
import ./state { Appointment, DistrictNumber, State, database, office_role, officer_key }

pub fn add_routes(edit router: http.Router<Text>) {
  router.read("GET /elections/:id/districts/:district/officers", list)
  router.write("PUT /elections/:id/districts/:district/officers/:name", appoint)
  router.write("DELETE /elections/:id/districts/:district/officers/:name", dismiss)
}

data Officers is Json { officers: List<Text> }

fn list(_: Staff<Text>, request: Request, id: Str, district: DistrictNumber) -> Officers {
  member_ids = database.read(request, state => officers_of(state, id, district))
  Officers { officers: member_ids.map(member_id => name_of(member_id)) }
}

pub fn officers_of(state: State, id: Str, number: DistrictNumber) -> List<Text> {
  state.officer_ids(state.district_key(id, number))
}

pub fn name_of(member_id: Str) -> Text {
  (database.members().get(member_id) else panic("accounts are never removed")).name
}

// `by_name` would miss a name that looks like an email address, since this server confirms none. No
// name here shows whose it is, so the office asks each officer for theirs.
fn member_named(tx: Tx, name: Str) -> Member? { tx.members.any_by_name(name) }

fn appoint(
  office: Staff<Text>,
  request: Request,
  id: Str,
  district: DistrictNumber,
  name: Str,
) -> Response {
  database.write(request, office, (state, tx) => {
    add_officer(edit state, id, district, member_named(tx, name), tx.now)
    http.empty(204)
  })
}

pub fn add_officer(
  edit state: State,
  id: Str,
  number: DistrictNumber,
  named: Member?,
  now: Moment,
) {
  district_key = state.district_key(id, number)
  member = error.found(named)
  if member.role >= office_role {
    fail error.conflict("the office can't be a district's officer", code: "is_office")
  }

  key = officer_key(district_key, member.id)
  if not state.officers.has(key) { state.officers.insert(key, Appointment { at: now }) }
}

fn dismiss(
  office: Staff<Text>,
  request: Request,
  id: Str,
  district: DistrictNumber,
  name: Str,
) -> Response {
  database.write(request, office, (state, tx) => {
    remove_officer(edit state, id, district, member_named(tx, name))
    http.empty(204)
  })
}

pub fn remove_officer(edit state: State, id: Str, number: DistrictNumber, named: Member?) {
  district_key = state.district_key(id, number)
  key = officer_key(district_key, error.found(named).id)
  if not state.officers.has(key) { fail error.not_found() }
  state.officers.remove(key)
}
