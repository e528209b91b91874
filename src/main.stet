// An election office's server, which awards an assembly's seats by party and by district at once.
//
// What must never happen, and what stops it:
// - A result has wrong totals, an entry that its divisors don't give, a seat without votes, a
//   sole leader without its promised seat, or a false report that no table exists under the
//   election's terms. `audit.audited_count` lets no such outcome through, and `State.rules` proves
//   that no route saves one.
// - A calculator gets an entry wrong where other divisors would have made it plain.
//   `margins.spread` keeps quotients clear of the halves, which is only tested, in margins.tests.
// - A result's JSON says something other than what was saved. `results.result_json` has a claim.
// - Someone learns a return's votes before the count. Only the count can open them, by the claims
//   below, and secrecy.stet proves that no other reply depends on them, but for a try at
//   confirming.
// - Someone guesses at a return more than three times, or unseen. `returns.try_to_confirm` spends a
//   try for each answer, and `State.rules` sees that it's recorded. A route that takes figures is
//   `sensitive`, so a repeated idempotency key doesn't compare them, which is only tested.
// - One officer's word gets counted, or a result or a counted election changes. `State.rules`
//   refuses those, whichever route tries.
// - An election changes in any way but the office moving its closing time later, by a week at most,
//   or is counted before that time. `State.rules` refuses those too, even for a count that had
//   already begun.
// - A return from before an extension passes for a later one. `State.rules` proves that moving the
//   closing time marks it, and that only a new submission clears the mark.
// - A return shows as `submitted` though a try at it would be refused. `progress.status_of` has a
//   claim.
// - An office account acts after it has been replaced. `accounts.set_up_office` disables it in the
//   change that adds the new one, and nothing enables an account, by a claim below.

import cores
import settings
import system
import server/auth
import server/config
import server/http
import server/members
import server/private_rows
import server/saved_state
import ./access
import ./accounts
import ./elections
import ./officers
import ./progress
import ./reports
import ./results
import ./returns
import ./secrecy
import ./state { database, office_role }

claim never uses private_rows.read_as except [access.open_returns]
claim never uses private_rows.Private.read_for_index
claim never uses access.open_returns except [results.poll_to_count]
claim never uses results.poll_to_count except [results.count]
claim never uses members.enable

fn add_routes(edit router: http.Router<Text>) {
  // A new route has to be added to the proof that it keeps the seal.
  claim before http.Router.adds(_, route, _) { secrecy.covers(route.text) }

  accounts.add_routes(edit router)
  elections.add_routes(edit router)
  officers.add_routes(edit router)
  progress.add_routes(edit router)
  reports.add_routes(edit router)
  returns.add_routes(edit router)
  results.add_routes(edit router)
  router.health("/healthz", () => true)
}

fn sign_in(request: http.SignInRequest) -> auth.SignIn<Text> {
  members.identify_caller(request, database.members())
}

fn main() {
  system.private_file_modes()  // so that this machine's other users can't read sealed returns
  host = settings.host("HOST") else "127.0.0.1"
  port = settings.port("PORT") else 8080
  http_config = http.Config {
    max_body: 524_288,  // This fits the largest election, even if its names are all escapes.
    staff_role: office_role,
    logged_params: ["id", "district", "name"],
  }

  // Check the settings first, since opening the data may upgrade it, and that can't be undone.
  http_config.validate(host)
  with saved_state.Store = database.open() {
    accounts.set_up_office()
    cores.each(config.core_count(port), _ => {
      http.serve(
        host,
        port,
        http_config,
        sign_in,
        http.coded_errors,
        add_routes,
        store: database.upkeep(),
      )
    })
  }
}
