// Signing up, logging in and replacing the office. An account can do nothing until the office
// appoints it to a district. None can be deleted, since returns name the officers who vouched for
// them.
import json { Json }
import settings
import server/account
import server/http { Anyone, NoLimit, Request, Response, SignedIn }
import server/members
import server/saved_state { Draft }
import server/verbs { Verbs }
import ./state { database, office_role }

// An unused OFFICE_NAME becomes the only office, in one change, so no crash can leave two. Fails if
// that setting names anyone but a working office afterward.
pub fn set_up_office() {
  members.add_admin_from_env_with(
    "OFFICE_NAME",
    "OFFICE_PASSWORD",
    database,
    office_role,
    (Draft { tx, .. }, added) => {
      for member in tx.members.list().items {
        if member.role >= office_role and member.id != added.id {
          members.disable(edit tx, member.id, members.allowed_by_app(), database)
        }
      }
    },
  )

  // The library only logs a warning if it adds nobody, which would leave a stolen account working.
  name = settings.text("OFFICE_NAME") else return
  office = database.members().any_by_name(name)
    else fail settings.invalid("OFFICE_NAME", "its account couldn't be added, as logged above")
  if office.role < office_role or office.disabled {
    fail settings.invalid(
      "OFFICE_NAME",
      "it belongs to a replaced office or to someone else. Give the present office's name, or an unused one",
    )
  }
}

pub fn add_routes(edit router: http.Router<Text>) {
  router.write("POST /logout", log_out)

  // These hash a password, so they get a longer time limit.
  router.with(members.slow, group => {
    group.write("POST /join", join)
    group.write("POST /login", log_in)
    group.write("POST /password", change_password)
  })
}

// server/members limits the rate of these two itself.
fn join(_: Anyone<NoLimit>, request: Request) -> Response {
  members.sign_up_by_name(request, database)
}

fn log_in(_: Anyone<NoLimit>, request: Request) -> Response {
  members.log_in_by_name(request, database)
}

fn log_out(caller: SignedIn<Text>, request: Request) -> Response {
  members.log_out(request, caller, database)
}

data PasswordChange is Json { old_password: account.Password, password: account.Password }

// This ends the caller's sessions, and replies with a new token.
fn change_password(caller: SignedIn<Text>, request: Request, change: PasswordChange) -> Response {
  members.new_password(
    request,
    caller,
    change.old_password,
    change.password,
    database,
    (_, member) => { member.to_response() },
  )
}
