// Writes that are sent under an `idempotency-key`.
import server/auth
import server/http
import server/members
import server/saved_state
import server/scenarios { Reply, send_sigterm, start, start_command, wait }
import server/verbs { Verbs }
import ../figures as entered
import ../main
import ../state { database }
import ./helpers {
  Staffed, answer_to, figures, is_refusal, log_in, office_settings, sample, staffed, status_of,
  under, with_server,
}

// The right figures are 42 and 7. `send` has to answer them just as it answers a wrong guess.
fn expect_already_done(send: fn(Str) -> Reply) {
  (right, wrong) = (send(figures(42, 7)), send(figures(41, 7)))
  expect right.status() == 409 and right.text_at("error") == "already_done"
  expect wrong.status() == 409 and wrong.body == right.body
}

test "a submission's key doesn't tell whether a guess matches it" with scenarios {
  with_server(() => {
    Staffed { office, ann, bo, north, .. } = staffed()
    expect under("k1", ann).put("{north}/return", figures(42, 7)).status() == 204
    expect_already_done(guess => under("k1", ann).put("{north}/return", guess))

    start([])
    expect_already_done(guess => under("k1", ann).put("{north}/return", guess))
    expect office.delete("{north}/officers/ann").status() == 204
    expect_already_done(guess => under("k1", ann).put("{north}/return", guess))

    expect office.get("{north}/tries").json_at("officers") == "[]"
    expect office.put("{north}/officers/ann", "").status() == 204
    expect bo.post("{north}/confirmation", figures(42, 7)).status() == 204
  })
}

test "a try's key doesn't tell whether a guess matches it, and is free until a try is saved"
    with scenarios {
  with_server(() => {
    Staffed { office, ann, bo, south, .. } = staffed()
    confirmation = "{south}/confirmation"
    expect answer_to(under("k2", bo).post(confirmation, figures(42, 7))) == "not_submitted"
    expect ann.put("{south}/return", figures(42, 7)).status() == 204

    expect answer_to(under("k2", bo).post(confirmation, figures(41, 7))) == "figures_differ"
    expect_already_done(guess => under("k2", bo).post(confirmation, guess))
    expect answer_to(under("k3", bo).post(confirmation, figures(42, 7))) == "confirmed"
    expect_already_done(guess => under("k3", bo).post(confirmation, guess))
    expect answer_to(under("k3", bo).post(confirmation, figures(40, 7))) == "already_done"
    expect office.get("{south}/tries").json_at("officers") == `[{"name":"bo","tries":2,"misses":1}]`
  })
}

test "an officer's key is used up in every district and on both routes, but only for that officer"
    with scenarios {
  with_server(() => {
    Staffed { office, ann, bo, north, south, .. } = staffed()
    votes = figures(42, 7)
    expect under("k1", ann).put("{north}/return", votes).status() == 204
    expect is_refusal(under("k1", ann).put("{south}/return", votes), 409, "already_done")
    expect status_of(south) == "missing"

    expect under("k1", bo).put("{south}/return", votes).status() == 204
    expect is_refusal(under("k1", ann).post("{south}/confirmation", votes), 409, "already_done")
    expect office.get("{south}/tries").json_at("officers") == "[]"
  })
}

fn sign_in(request: http.SignInRequest) -> auth.SignIn<Text> {
  members.identify_caller(request, database.members())
}

// Earlier releases saved a hash of the figures with a key, as the library does on a plain route.
fn release_that_hashed_figures(_program: Str) -> u8 {
  {
    with saved_state.Store = database.open() {
      http.serve("127.0.0.1", 8090, http.Config {}, sign_in, http.coded_errors, router => {
        router.write("PUT /elections/:id/districts/:district/return", save_key)
        router.write("POST /elections/:id/districts/:district/confirmation", save_key)
      }, store: database.upkeep())
    }
  } catch _ {
    return 1
  }

  0
}

fn save_key(
  caller: http.SignedIn<Text>,
  request: http.Request,
  _id: Str,
  _district: Int,
  _figures: entered.Figures,
) -> http.Response {
  database.write(request, caller, (_, _) => http.empty(204))
}

test "a key that an earlier release saved doesn't tell whether a guess matches it" with scenarios {
  scenarios.run(
    main.main,
    settings: office_settings,
    other_programs: release_that_hashed_figures,
    () => {
      Staffed { ann, bo, north, .. } = staffed()
      send_sigterm()
      earlier = start_command("", program: "earlier")
      wait(1s)
      expect under("k1", ann).put("{north}/return", figures(42, 7)).status() == 204
      expect under("k2", bo).post("{north}/confirmation", figures(42, 7)).status() == 204
      earlier.signal(:kill)

      start([])
      expect_already_done(guess => under("k1", ann).put("{north}/return", guess))
      expect_already_done(guess => under("k2", bo).post("{north}/confirmation", guess))
    },
  )
}

test "on a route that takes no figures, a repeat gets the first answer" with scenarios {
  with_server(() => {
    office = under("k1", log_in("office"))
    expect office.post("/elections", sample()).body == office.post("/elections", sample()).body
    expect office.post("/elections", sample(threshold_percent: "6")).text_at("error")
      == "key_reused"
  })
}

test "a discard that's repeated under its key spares the corrected return" with scenarios {
  with_server(() => {
    Staffed { office, ann, north, .. } = staffed()
    sheet = "{north}/return"
    expect ann.put(sheet, figures(42, 7)).status() == 204
    expect under("k2", office).delete(sheet).status() == 204
    expect ann.put(sheet, figures(41, 7)).status() == 204
    expect under("k2", office).delete(sheet).status() == 204 and status_of(north) == "submitted"

    expect office.delete(sheet).status() == 204
    expect is_refusal(office.delete(sheet), 404, "not_found")
  })
}
