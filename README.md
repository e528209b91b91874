# Seats by Party and District

This is an HTTP service for an election office. It's for an assembly in which every district has a
fixed number of seats, but each party's share has to follow its overall vote.

The office calls an election and appoints each district's officers. One officer submits the
district's votes, called its return, and a second confirms them. The returns stay sealed until the
count, which the office starts after polls close, so a late district can't see the others' figures.

The count adds up each party's votes, and divides the seats among the parties that qualify, rounding
to the nearest seat (the Sainte-Laguë method). It then adjusts district and party divisors until
every district and every party has exactly its seats. The table is published with those divisors, so
anyone can check each entry:

    seats = votes ÷ (district's divisor × party's divisor), rounded to the nearest whole number

"How sure it is", below, says what's proved and what's only tested. NOTES.md has the rules that must
always hold and the finer ones that this page leaves out, and AGENTS.md is for programmers.

## Running it

Build the server, and start it with a name and a password for the office:

    stet build
    OFFICE_NAME=office OFFICE_PASSWORD='a long password' tmp/main

That creates the office's account, listens on 127.0.0.1:8080 (`HOST`, `PORT`), and keeps its data in
data/ (`DATA`). In another shell, this holds an election whose polls close in ten seconds. It needs
bash, curl, python3 and GNU date.

```sh
api=http://127.0.0.1:8080
field() { python3 -c "import json, sys; print(json.load(sys.stdin)['$1'])"; }
enter() { curl -s $api/$1 --json "{\"name\": \"$2\", \"password\": \"a long password\"}" | field token; }
as() { curl -s -H "Authorization: Bearer $1" -X $2 $api$3 ${4:+--json} ${4:+"$4"}; }
office=$(enter login office) ann=$(enter join ann) bo=$(enter join bo)

election=/elections/$(as $office POST /elections '{
  "name": "Assembly", "closes_at": "'$(date -u -d '+10 seconds' +%FT%TZ)'", "threshold_percent": 5,
  "districts": [{"name": "North", "seats": 4}, {"name": "South", "seats": 3}],
  "parties": ["Red", "Blue"]}' | field id)

send_in() {
  for name in ann bo; do as $office PUT $election/districts/$1/officers/$name; done
  as $ann PUT $election/districts/$1/return "$2"
  as $bo POST $election/districts/$1/confirmation "$2"
}
send_in 1 '{"votes": {"Red": 5100, "Blue": 3900}}'
send_in 2 '{"votes": {"Red": 900, "Blue": 4800}}'

sleep 10
as $office POST $election/count
curl -s $api$election/result
```

The overall divisor is 2000, so Red's 6000 votes earn 3 seats and Blue's 8700 earn 4. The JSON has
this table, in which Red's seat in South is 900 ÷ (1900 × 0.9) = 0.53, rounded to 1:

| | Red | Blue | Seats | Divisor |
|-|-|-|-|-|
| North | 5100 → 2 | 3900 → 2 | 4 | 2300 |
| South | 900 → 1 | 4800 → 2 | 3 | 1900 |
| Seats | 3 | 4 | 7 | |
| Divisor | 0.9 | 1.1 | | |

## Optional terms

`POST /elections` also takes these, in any combination. `false` is the same as leaving one out. The
election and its result show the terms in use, and a term's fields appear only then, whatever the
outcome. The result's `explanation` says how to check it under them. NOTES.md has the details.

| Term | What it does | Fields that it adds to the result |
|-|-|-|
| `"vote_per_seat": true` | Divides each entry's votes by its district's seats, to the nearest whole voter. Voters replace votes for `threshold_percent` and the overall division, but not in the table | `voters` for each entry and party, and `total_voters` |
| `"district_threshold_percent": 30` | A party also qualifies, everywhere, with this share of the votes in any one district | Each party's `reached_in` |
| `"leader_gets_seat": true` | Promises a seat in each district to the qualifying party with the most votes there, unless that lead is shared. No entry or entitlement is rounded below what's promised | Each district's `leaders`, and each party's `minimum_seats` |

## Extending polling

If a storm or a court order keeps polls open, the office moves the closing time, even if the old one
has passed. The election above has been counted, so this calls another in the same shell, and gives
it two more hours:

```sh
by_election=/elections/$(as $office POST /elections '{
  "name": "By-election", "closes_at": "'$(date -u -d '+1 hour' +%FT%TZ)'", "threshold_percent": 5,
  "districts": [{"name": "North", "seats": 1}], "parties": ["Red", "Blue"]}' | field id)
as $office POST $by_election/extension '{"closes_at": "'$(date -u -d '+3 hours' +%FT%TZ)'"}'
```

That answers with the election, which from then on also shows `extended_from`, the closing time that
it was called with. The count waits for the new time. Officers, returns and tries stay as they were.

**Look at `GET E/districts` before you count.** A district has `"before_extension": true` just if
its present return was submitted before the latest extension that moved the closing time. If that
district stayed open, discard its return, so that it can send in all of its votes. Confirming or
counting doesn't clear the mark, and it doesn't stop a count, since only the office knows which
districts stayed open. An extension that was made under an earlier release marks nothing.

A time that isn't in the future gets 400 `already_closed`, one before the present closing time gets
400 `earlier_closing`, and one that equals it changes nothing. An extension can't be taken back, so
a time that's more than 168 hours after both now and the present closing time gets 400 `too_far`.
For longer, extend again. Calling an election has no such limit.

A result is final, so after the count any other later time gets 409 `counted`. A count that's still
running when an extension is saved gets 409 `polls_open`, or `closing_changed` if the new time has
passed too, and has to be asked for again.

## What an office should know

- **Stop the server before restoring its data,** or a write that it has acknowledged may be lost.
- **Check the log when you start on a crashed server's data, or a copy of it.** After a crash, a
  data file that's been cut short is accepted, with only a line in the log. What was in the missing
  part is lost, even if it was an extension.
- **`GET /healthz` doesn't show whether saving works.** It answers 200 even while every write fails.
- **Send a discard with an `idempotency-key`.** A discard can't say which return it means, so
  without a key, a late repeat removes the corrected return.
- **Names that look alike can still be different names.** An account's may have a Cyrillic о, and
  two parties' may differ by an invisible character. The names of an election's districts, and those
  of its parties, must differ by more than case, but case goes by Unicode's default rules. So the
  Turkish `IŞIK` and `Işık` count as two names.
- **Contrived votes can give divisors too long for a calculator.** One chain of 100 districts gave a
  divisor of 774 characters.

## Replacing the office

If the office's password is lost or stolen, stop the server, and start it under a name that no
account has:

    OFFICE_NAME=office2 OFFICE_PASSWORD='another long password' tmp/main

That account becomes the only office. Before any request is served, every earlier one is shut out
for good: its tokens get 401, and it can't log in. What it did stands, so look over each district's
officers and who signed its return.

Starting with no `OFFICE_NAME`, or with a working office's, changes no account or password. So if an
earlier release left several office accounts, they all work until you start under a new name. With
any other existing name, including a replaced office's, the server refuses to start and changes no
account.

## Routes

Bodies are JSON. Below, `E` is `/elections/ID`, and `D` is `E/districts/N`, where N counts from 1 in
the election's list. A refusal is `{"error": CODE, "message": …}`.

| Who | Route | What it does |
|-|-|-|
| Anyone | `POST /join`, `POST /login` | Takes `name` and `password`, and gives a bearer `token` |
| Anyone | `GET /elections`, `GET E` | Lists elections (`?limit=`, and `?from=` the last page's `next`), or shows one |
| Anyone | `GET E/districts` | Says whether each return is `missing`, `submitted`, `submitter_dismissed`, `locked` or `confirmed`, and marks one that's `before_extension` |
| Anyone | `GET E/result` | Gives the votes, seats, divisors and ties, or 409 `sealed` before the count |
| Anyone | `GET /healthz` | Shows that the server is running |
| Signed in | `POST /logout`, `POST /password` | Logs out, or takes `old_password` and `password` and changes it |
| Office | `POST /elections` | Calls an election |
| Office | `POST E/extension` | Moves `closes_at` later, until the count |
| Office | `PUT` or `DELETE D/officers/NAME`, `GET D/officers` | Appoints, dismisses or lists officers |
| Officer | `PUT D/return` | Submits every party's votes, in place of any unconfirmed return |
| Second officer | `POST D/confirmation` | Confirms by entering the same votes, or gets 409 `figures_differ`. After three of those it's `locked`, until it's submitted again |
| Office | `GET` or `DELETE D/return` | Shows who submitted and confirmed it, or discards it unseen |
| Office | `GET D/tries` | Shows how many `tries` each officer has made at confirming, and how many were `misses` |
| Office | `POST E/count` | Opens the returns and publishes the result, once polls have closed and all are confirmed |

A return is `submitter_dismissed` while whoever submitted it isn't an officer of that district,
unless it's `confirmed` or `locked`. Nobody can confirm it, so appoint them again, or have another
officer submit it.

A write to an election may have an `idempotency-key` header, so that it's done once even if it's
sent again within a day. Once a submission or a try has been saved under a key, any well-formed
figures under it get 409 `already_done`, the same ones or not. That changes nothing and spends no
try, so use a new key for new figures, and see `GET E/districts` for how the first request went. A
request that was refused before anything was saved leaves its key free.

In a result:
- Divisors are exact, and are text. One is a fraction such as `"200/3"` only in a result with ties.
- Divisors are chosen to suit a calculator. Either every quotient that isn't a tie is a
  ten-thousandth of itself clear of a half, or the nearest is at least a tenth as clear as any
  divisors could make it. So an entry takes many digits to check only if the votes are very close.
  That leaves out the half below a promised seat, since the entry is 1 on either side of it.
- A quotient of exactly a half is a tie, and its party or entry has `"tie": "won"` or `"lost"`.
  `has_ties` says whether there are any. It's no tie if rounding it down would break a promise. A
  party can be marked `lost` though it had no room for the seat in the districts where it had votes.
- If no table exists, `outcome` is `impossible`. Either no party qualifies, or `shortage` names
  districts that have more seats than all the parties with votes in them are entitled to, whoever
  wins any ties. Both of its figures leave out promised seats.

An election may have 300 districts, 100 parties, 3,000 seats, and a billion votes for each party in
each district. At that size, most counts take a few seconds. The slowest that was tried, with
hundreds of millions of votes in nearly the same shares everywhere, took about a minute. A count
that's cut short by a shutdown saves nothing, and can be started again.

## How sure it is

Something is *proved* if the compiler has shown that it holds in every possible case. It's *tested*
if it has held in the many cases that were tried.

Every count is audited before it's published, and the audit is proved to pass only a right result.
So in a published table, every district and party has exactly its seats, each entry follows from the
votes and divisors, no party wins a seat where it had no votes, and every tie is declared. An
election is called impossible only if it really has no table.

It's also proved that only the office can count, and only after polls close, that two of a
district's officers entered the same figures for each return that's counted, and that a saved result
never changes. Until the count, no answer gives away a vote, except by telling an officer whether
their try at confirming matched.

Some things are only tested. The main ones are that the count always reaches a result, that ties go
to the right party, that elections and appointments are saved as they were entered, that a replaced
office is shut out, and that a crash loses nothing that was acknowledged.

The proofs take the server's library on trust, and the few lines that connect it to the proved code.
Nothing here protects against a dishonest office, or anyone who can read the server's files or set
its clock. The rest of this page gives each guarantee exactly, with its limits.

### Checked on every count

The audit is proved to pass only an outcome that keeps these rules, which src/criteria.stet states
exactly. A count that failed it would get a 500 and publish nothing.
- A party qualifies just if it reaches a threshold, and has some votes (or voters, where those
  count).
- Each qualifying party's seats are its overall votes or voters, divided by the overall divisor and
  rounded, but never fewer than it was promised. Other parties get none.
- Every district and every party gets exactly its seats.
- Each entry of a qualifying party is its votes, divided by the two divisors and rounded, but at
  least 1 if it's promised a seat.
- Every exact half is marked as a tie, unless rounding it down would break a promise.
- A case is called impossible only if no party qualifies, or it has a shortage that no other
  settling of the ties would cure.

### Proved of any outcome that passes the audit

The proofs are in src/harms.stet and src/uniqueness.stet.
- A party never wins a seat where it had no votes.
- Where the election promises it, every sole leader has a seat in its district.
- A party with more votes (or voters, where those count) is never entitled to fewer seats, unless
  the smaller one has just its promised seats, or qualified by a district while the larger didn't
  qualify at all.
- If a case is called impossible, no table exists under the election's terms, whatever the overall
  divisor and whoever wins the ties.
- No tie goes undeclared. Other divisors could change a party's seats only if it's marked as tied.
  While every party keeps its seats, they could change only the entries that are marked. So if a
  party's tie went the other way, unmarked entries could change too.

### Proved of a result's JSON

The claims are stated in src/faithful.stet, src/by_hand.stet and src/terms_by_hand.stet.
- It reads back as that election's saved count, with each name, vote, seat, tie, divisor and
  shortage in its place. `has_ties` is true just if a tie is marked.
- It has the right value for each term and each of its fields, and none for a term that isn't in
  use. Lists of names are in the election's order.
- Each divisor's text is its exact value. Reducing it uses the library's gcd, which isn't proved,
  so that is checked on every call.
- If its outcome was audited, anyone can check it from the JSON alone. Its votes and terms give the
  voters, who qualifies, the leaders and the minimums. Its divisors, as written, give each party's
  seats, each entry and each tie. If it has a table, the totals add up.

### Proved of every route

These are the rules in src/state_rules.stet.
- Only the office calls or extends an election, appoints or dismisses officers, discards a return or
  counts.
- A return is submitted by one of its district's officers, and confirmed unchanged by another.
- Confirming takes one of a return's three tries, and only a new submission renews them. Each try is
  recorded for good, under the officer who made it.
- A result is saved only once the closing time, as last extended, has come. Its votes are exactly
  the confirmed returns of all the districts, and its outcome keeps the audit's rules.
- All that can change in an election is its closing time, and only to a later one in the future, at
  most 168 hours after now or the time that it replaces. Just an extended election has
  `extended_from`, which is the time that it was called with.
- Moving the closing time marks each of that election's returns as `before_extension`. A new
  submission is unmarked, and nothing else changes a return's mark.
- A saved result never changes, and nor do its election and its returns.

### Proved of the functions behind the routes

The claims are in src/elections.stet, src/figures.stet, src/returns.stet, src/progress.stet,
src/access.stet and src/secrecy.stet.
- An extension succeeds just if its time is in the future, no earlier than the present closing time,
  and at most 168 hours after the later of now and that time, except that a counted election's time
  can't move. The election then closes at that time, and the reply shows it as saved. No officer,
  return, try or other election changes.
- An officer's submission is taken if it names just the election's parties, unless the return is
  confirmed or counted. Each party gets the figure that was entered under its name.
- A second officer's figures confirm a return just if they're the same, a try is left, and whoever
  submitted it is still an officer there. Each comparison spends a try, whether or not they match.
- A return's status is `submitted` just if it's unconfirmed, a try is left, and whoever submitted it
  is still an officer there.
- No reply or refusal depends on a sealed vote, before or after polls close, however many requests
  are made. The two exceptions are whether a try matches, and a count that opens the returns.
- Only the count can open the returns, and it does so just when polls have closed and every
  district's is confirmed.

### Where the proofs stop

- They trust the server library's store, sign-in, JSON and clock.
- They don't cover the few lines of each handler that pass a request to its function and send the
  answer, or the routes for accounts. Any code can test a complete guess at a sealed return, so a
  handler that did that itself would get past the seal's proof. A new route fails the proof until
  it's listed in src/secrecy.stet.
- They don't cover a repeated `idempotency-key`, which the library answers.
- They say nothing of how long a reply takes, or of a request that panics.
- A result that an earlier release saved is served as it was. If it's an impossible case with an
  overall tie, its shortage may name too few districts. Its divisors may also take more digits to
  check than a calculator has.

### Only tested

- A new office account shuts out every earlier one, and the server starts under just the names that
  it should.
- The count always ends with an outcome that passes the audit, and the route saves it.
- An election is saved as it was sent, with its closing time, districts, seats, parties and terms.
  The proofs start from the saved election.
- Appointing or dismissing an officer takes effect, for just that person and district, and the
  office can't be one. The proofs start from the saved list of officers.
- What's shown of a return is right. That covers its statuses other than `submitted`, that the list
  gives each district its own status and mark, who signed it, and each officer's numbers of tries
  and misses.
- Unused terms are left out of the JSON's text, and the `explanation` has the right words. Those
  words aren't saved with a result, so a later release could change them.
- An extension gets the right refusal, as does a count that it overtakes, and `extended_from` is
  shown just where it should be.
- Each tie that's marked in the table could really go the other way. A party's tie could do so in
  the overall division, but there may then be no table, if the party has no room for the seat.
- Ties are settled as NOTES.md says. For this and the line above, elections of up to 4 districts and
  4 parties are compared with a search of every table, and those of up to 14 and 10 with a search of
  their ties, with and without promised seats. The scripts in test/ check the largest elections from
  their JSON alone, which covers the order of ties in the table. Their order among 100 parties is
  tested on one election with a known answer.
- The divisors keep quotients clear of a half, as judged by a model of the best that any could do.
- The running server keeps the seal, handlers and all, before and after polls close, even from
  someone with an officer's login and key.
- A wrong try is saved before it's answered, even with a full disk or many tries at once, and
  nothing acknowledged is lost in a crash.

### What isn't prevented

The seal isn't encryption: whoever can read the data folder or set the machine's clock can break it.
A second officer who guesses all of the figures within three tries does confirm them, and each new
submission of the same figures allows three more. So if a return is `locked`, look at `GET D/tries`
before it's submitted again.

The office is trusted. It could discard a confirmed return, and have two accounts of its own send in
another. The public would see only the new figures, and not who signed them.
