// Signing in, and replacing the office.
import json
import server/members
import server/saved_state
import server/scenarios {
  Reply, TestClient, anonymous, as_user, program_is_running, run_command, send_sigterm, start,
  start_command,
}
import ../main
import ../state { database, office_role }
import ./helpers {
  Staffed, figures, is_refusal, log_in, office_settings, sample, sign_up, staffed, with_server,
}

test "a new password ends the old sessions" with scenarios {
  with_server(() => {
    office = log_in("office")
    changed =
      office.post("/password", `{"old_password":"office password","password":"a better one"}`)
    expect office.post("/elections", sample()).status() == 401
    expect as_user("office").with_login(changed).post("/elections", sample()).status() == 201
  })
}

// Restarts the server with this name for the office. An empty one is the same as none.
fn start_as(name: Str) {
  start(["OFFICE_NAME={name}", "OFFICE_PASSWORD={name} password"])
}

// This leaves the server stopped.
fn expect_no_start_as(name: Str, password: Str = "another password") {
  if program_is_running() { send_sigterm() }
  server = start_command("OFFICE_NAME='{name}' OFFICE_PASSWORD='{password}'")
  expect server.wait_for_exit(1m) is some(code) and code != 0
  expect server.stderr().contains("OFFICE_NAME")
}

fn login_with(name: Str, password: Str) -> Reply {
  anonymous().post("/login", json.object().put("name", name).put("password", password).finish())
}

test "a new name for the office shuts out the old account, and what that did stands"
    with scenarios {
  with_server(() => {
    Staffed { office, ann, north, .. } = staffed()
    theft = `{"old_password":"office password","password":"the thief's own"}`
    thief = as_user("thief").with_login(office.post("/password", theft))
    for name in ["office2", "office2", ""] {
      start_as(name)
      expect ann.put("{north}/return", figures(5, 4)).status() == 204
      expect thief.post("/elections", sample()).status() == 401
      expect thief.delete("{north}/return").status() == 401
      expect thief.post("/password", `{"old_password":"the thief's own","password":"yet another"}`)
          .status()
        == 401
      expect login_with("office", "office password").status() == 401
      expect login_with("office", "the thief's own").text_at("error") == "shut_out"

      successor = log_in("office2")
      expect successor.post("/elections", sample()).status() == 201
      expect successor.delete("{north}/officers/bo").status() == 204
      expect successor.put("{north}/officers/bo", "").status() == 204
    }
  })
}

test "a replaced office's name stays taken, and it can't be an officer" with scenarios {
  with_server(() => {
    north = staffed().north
    start_as("office2")
    joined = anonymous().post("/join", "name=office&password=another+password", :form)
    expect is_refusal(joined, 409, "taken")
    expect is_refusal(log_in("office2").put("{north}/officers/office", ""), 409, "is_office")
  })
}

test "the server doesn't start under the name of a replaced office, or of anyone else"
    with scenarios {
  with_server(() => {
    (office, ann) = (log_in("office"), sign_up("ann"))
    start_as("office2")
    for name in ["office", "ann"] { expect_no_start_as(name) }

    start(["OFFICE_NAME=office2", "OFFICE_PASSWORD=another password"])
    expect log_in("office2").post("/elections", sample()).status() == 201
    expect [ann, log_in("ann"), office].map(it => it.post("/elections", sample()).status())
      == [403, 403, 401]
    for name in ["office", "office2", "ann"] {
      expect login_with(name, "another password").status() == 401
    }
  })
}

test "whatever fails as the office is replaced, just one account is the office" with scenarios {
  with_server(() => {
    office = log_in("office")
    simulate(() => start_as("office2"))
    start_as("")
    was_added = login_with("office2", "office2 password").status() == 200
    expect office.post("/elections", sample()).status() == if was_added { 401 } else { 201 }

    start_as("office2")
    expect office.post("/elections", sample()).status() == 401
    expect log_in("office2").post("/elections", sample()).status() == 201
  })
}

// Earlier releases added an office account, and left the others as they were.
fn earlier_release(_program: Str) -> u8 {
  {
    with saved_state.Store = database.open() {
      members.add_admin_from_env("OFFICE_NAME", "OFFICE_PASSWORD", database, office_role)
      database.close()
    }
  } catch _ {
    return 1
  }

  0
}

type Person = office | ann | bo | cy
type Standing = in_office | replaced | public
data Account { client: TestClient, standing: Standing }

type AccountStep =
  | join(Person)
  | start_as(Person, in_capitals: Bool)
  | start_with_short_password(Person)
  | start_with_no_name
  | start_earlier_release(Person)

// After each step, every account has to have just the standing that the model gives it.
fn play_accounts(steps: [AccountStep]) {
  scenarios.run(main.main, settings: office_settings, other_programs: earlier_release, () => {
    var accounts =
      Map.of_pairs([(Person.office, Account { client: log_in("office"), standing: :in_office })])
    for step in steps {
      match step {
        :join(person) => if not accounts.has(person) {
          accounts[person] = Account { client: sign_up(person.name), standing: :public }
        }
        :start_as(person, in_capitals) => {
          name = if in_capitals { person.name.upper_ascii() } else { Text(person.name) }
          match accounts.get(person)?.standing {
            none => {
              start(["OFFICE_NAME={name}", "OFFICE_PASSWORD={person.name} password"])
              for _, edit account in accounts {
                if account.standing is :in_office { account.standing = :replaced }
              }

              accounts[person] = Account { client: log_in(person.name), standing: :in_office }
            }
            some(:in_office) => start(["OFFICE_NAME={name}", "OFFICE_PASSWORD=another password"])
            some(:replaced | :public) => expect_no_start_as(name)
          }
        }
        :start_with_short_password(person) => if accounts.get(person)?.standing
            is some(:in_office) {
          start(["OFFICE_NAME={person.name}", "OFFICE_PASSWORD=short"])
        } else {
          expect_no_start_as(person.name, "short")
        }
        :start_with_no_name => start_as("")
        :start_earlier_release(person) => if not accounts.has(person) {
          send_sigterm()
          given = "OFFICE_NAME={person.name} OFFICE_PASSWORD='{person.name} password'"
          expect run_command(given, program: "earlier").exit_code == 0
          start_as("")
          accounts[person] = Account { client: log_in(person.name), standing: :in_office }
        }
      }

      if not program_is_running() { start_as("") }
      for person, account in accounts {
        acted = account.client.post("/elections", sample()).status()
        logged_in = login_with(person.name, "{person.name} password").status()
        expect (acted, logged_in) == match account.standing {
          :in_office => (201, 200)
          :replaced => (401, 403)
          :public => (403, 200)
        }
      }
    }
  })
}

type AccountSteps = List<AccountStep> where it.size <= 8

test "however the server is started, just the right accounts are the office" (steps: AccountSteps)
    with scenarios {
  play_accounts(steps)
}

test "a third name shuts out both of the office accounts that an earlier release left"
    with scenarios {
  play_accounts([:start_earlier_release(:ann), :start_as(:ann, false), :start_as(:bo, false)])
}
