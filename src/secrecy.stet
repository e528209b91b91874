// Proves that no reply depends on a sealed vote, at any time until the count. Nothing calls this.
//
// It takes two states that differ only in their sealed votes, and makes the same call on both. The
// replies are the same, and the states again differ only in those votes, so that holds for any
// sequence of calls. It trusts each handler to reply from the one function that's called here.
import error
import server/members { Member }
import ./election { Election }
import ./elections { Wanted }
import ./figures { Figures }
import ./officers
import ./progress
import ./reports
import ./results
import ./returns
import ./state { DistrictKey, DistrictNumber, Return, State }

// Give a new route a case of `Call` too, unless it's like the first five, and reads no table.
const routes: List<Text> = [
  "POST /join",
  "POST /login",
  "POST /logout",
  "POST /password",
  "GET /healthz",
  "GET /elections",
  "GET /elections/:id",
  "POST /elections",
  "POST /elections/:id/extension",
  "GET /elections/:id/districts/:district/officers",
  "PUT /elections/:id/districts/:district/officers/:name",
  "DELETE /elections/:id/districts/:district/officers/:name",
  "GET /elections/:id/districts",
  "GET /elections/:id/districts/:district/return",
  "GET /elections/:id/districts/:district/tries",
  "PUT /elections/:id/districts/:district/return",
  "POST /elections/:id/districts/:district/confirmation",
  "DELETE /elections/:id/districts/:district/return",
  "GET /elections/:id/result",
  "POST /elections/:id/count",
]

pub spec fn covers(route: Text) -> Bool { routes.has(route) }

pub type Call =
  | list_elections(Wanted)
  | show_election
  | call_election(Election)
  | extend(Moment)
  | list_officers
  | appoint(Member?)
  | dismiss(Member?)
  | progress
  | signatures
  | tries
  | submit(Figures)
  | confirm(Figures)
  | discard
  | show_result
  | count

spec fn differ_only_in_seals(one: State, other: State) -> Bool {
  // A new table won't compile until it's listed here.
  State { elections: called, officers: appointed, returns: sent, tallies, counts } = one
  identical(called, other.elections)
    and identical(appointed, other.officers)
    and identical(tallies, other.tallies)
    and identical(counts, other.counts)
    and every key: DistrictKey { look_alike(sent.row(key), other.returns.row(key)) }
}

spec fn look_alike(one: Return?, other: Return?) -> Bool {
  first = one else return other is none
  other is some(second) and first == Return { ..second, votes: first.votes }
}

type Answer<T> = replied(T) | refused(error.Error)

fn answer<T>(edit state: State, call: fn(edit State) -> T fails error.Error) -> Answer<T> {
  :replied(call(edit state) catch refusal { return :refused(refusal) })
}

fn agree<T>(
  edit one: State,
  edit other: State,
  call: fn(edit State) -> T fails error.Error,
) -> ProofOnly<Bool> {
  (first, second) = (answer(edit one, call), answer(edit other, call))
  proof_only(identical(first, second) and differ_only_in_seals(one, other))
}

pub fn sealed_votes_change_no_reply(
  edit one: State,
  edit other: State,
  call: Call,
  user: Str,
  now: Moment,
  id: Str,
  number: DistrictNumber,
) -> ProofOnly<Bool> fails nothing {
  proved require differ_only_in_seals(one, other)
  claim result

  match call {
    :list_elections(wanted) =>
      agree(edit one, edit other, state => elections.listing(state.elections, wanted))
    :show_election => agree(edit one, edit other, state => elections.terms_of(state, id))
    :call_election(terms) =>
      agree(edit one, edit other, state => elections.add_election(edit state, id, now, terms))
    :extend(closes_at) =>
      agree(edit one, edit other, state => elections.extend_polling(edit state, id, now, closes_at))
    :list_officers => agree(edit one, edit other, state => officers.officers_of(state, id, number))
    :appoint(member) => agree(
      edit one,
      edit other,
      state => officers.add_officer(edit state, id, number, member, now),
    )
    :dismiss(member) =>
      agree(edit one, edit other, state => officers.remove_officer(edit state, id, number, member))
    :progress => agree(edit one, edit other, state => progress.progress_of(state, id))
    :signatures => agree(edit one, edit other, state => reports.signers(state, id, number))
    :tries => agree(edit one, edit other, state => reports.tallies_of(state, id, number))
    :submit(figures) => agree(
      edit one,
      edit other,
      state => returns.save_return(edit state, user, id, number, figures),
    )
    :discard => agree(edit one, edit other, state => returns.discard_return(edit state, id, number))
    :show_result => agree(edit one, edit other, state => results.result_json(state, id))

    // Opening the returns ends the secret, so this covers whether they open, and each refusal.
    :count => agree(edit one, edit other, state => results.poll_to_count(state, id, now) is none)

    // The one exception is a try that's answered, and so spent, and that matches in just one state.
    :confirm(figures) => {
      first =
        answer(edit one, state => returns.try_to_confirm(edit state, user, id, number, figures))
      second =
        answer(edit other, state => returns.try_to_confirm(edit state, user, id, number, figures))
      proof_only(
        (first, second) is (:replied(true), :replied(false)) | (:replied(false), :replied(true))
          or (identical(first, second) and differ_only_in_seals(one, other))
      )
    }
  }
}
