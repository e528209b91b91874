# Seats by Party and District

An HTTP service for an election office. District officers submit sealed returns, which a second
officer confirms. After polls close, it divides the seats among the qualifying parties by their
overall vote, and then adjusts district and party divisors until every district and every party has
exactly its seats. It publishes the table with those divisors, so anyone can check each entry:

    seats = votes ÷ (district's divisor × party's divisor), rounded to the nearest whole number

NOTES.md has the choices that the spec left open.

## Running it

    stet build
    OFFICE_NAME=office OFFICE_PASSWORD='a long password' tmp/main

That creates the office's account, listens on 127.0.0.1:8080 (`HOST`, `PORT`), and keeps its data in
data/ (`DATA`). In another shell, this holds an election whose polls close in ten seconds:

```sh
api=http://127.0.0.1:8080
field() { python3 -c "import json, sys; print(json.load(sys.stdin)['$1'])"; }
enter() { curl -s $api/$1 --json "{\"name\": \"$2\", \"password\": \"a long password\"}" | field token; }
as() { curl -s -H "Authorization: Bearer $1" -X $2 $api$3 ${4:+--json} ${4:+"$4"}; }
office=$(enter login office) ann=$(enter join ann) bo=$(enter join bo)

election=/elections/$(as $office POST /elections '{
  "name": "Assembly", "closes_at": "'$(date -u -d '+10 seconds' +%FT%TZ)'", "threshold_percent": 5,
  "districts": [{"name": "North", "seats": 4}, {"name": "South", "seats": 3}],
  "parties": ["Red", "Blue"]}' | field id)

send_in() {
  for name in ann bo; do as $office PUT $election/districts/$1/officers/$name; done
  as $ann PUT $election/districts/$1/return "$2"
  as $bo POST $election/districts/$1/confirmation "$2"
}
send_in 1 '{"votes": {"Red": 5100, "Blue": 3900}}'
send_in 2 '{"votes": {"Red": 900, "Blue": 4800}}'

sleep 10
as $office POST $election/count
curl -s $api$election/result
```

The overall divisor is 2000, so Red's 6000 votes earn 3 seats and Blue's 8700 earn 4. The JSON has
this table, in which Red's seat in South is 900 ÷ (1900 × 0.9) = 0.53, rounded to 1:

| | Red | Blue | Seats | Divisor |
|-|-|-|-|-|
| North | 5100 → 2 | 3900 → 2 | 4 | 2300 |
| South | 900 → 1 | 4800 → 2 | 3 | 1900 |
| Seats | 3 | 4 | 7 | |
| Divisor | 0.9 | 1.1 | | |

## Routes

Bodies are JSON. Below, `E` is `/elections/ID`, and `D` is `E/districts/N`, where N counts from 1 in
the election's list. A refusal is `{"error": CODE, "message": …}`.

| Who | Route | What it does |
|-|-|-|
| Anyone | `POST /join`, `POST /login` | Takes `name` and `password`, and gives a bearer `token` |
| Anyone | `GET /elections`, `GET E` | Lists elections (`?limit=`, and `?from=` the last page's `next`), or shows one |
| Anyone | `GET E/districts` | Says whether each return is `missing`, `submitted`, `locked` or `confirmed` |
| Anyone | `GET E/result` | Gives the votes, seats, divisors and ties, or 409 `sealed` before the count |
| Signed in | `POST /logout`, `POST /password` | The second takes `old_password` and `password` |
| Office | `POST /elections` | Calls an election |
| Office | `PUT` or `DELETE D/officers/NAME`, `GET D/officers` | Appoints, dismisses or lists officers |
| Officer | `PUT D/return` | Submits every party's votes, in place of any unconfirmed return |
| Second officer | `POST D/confirmation` | Confirms by entering the same votes, or gets 409 `figures_differ`. After three of those it's `locked`, until it's submitted again |
| Office | `GET` or `DELETE D/return` | Shows who submitted and confirmed it, or discards it unseen |
| Office | `GET D/tries` | Shows how many `tries` each officer has made at confirming, and how many were `misses` |
| Office | `POST E/count` | Opens the returns and publishes the result, once polls have closed and all are confirmed |

In a result:
- Divisors are exact, and are text. One is a fraction such as `"200/3"` only in a result with ties.
- A quotient of exactly a half is a tie, and its party or entry has `"tie": "won"` or `"lost"`.
  `has_ties` says whether there are any.
- If no table exists, `outcome` is `impossible`. Either no party qualifies, or `shortage` names
  districts that have more seats than all the parties with votes in them are entitled to.

An election may have 300 districts, 100 parties, 3,000 seats, and a billion votes for each party in
each district. At that size, the slowest count that was tried took about six seconds.

## How sure it is

**Checked on every count,** by an audit that is proved to accept nothing else (src/promises.stet
says exactly what). A count that failed it would get a 500 and publish nothing.
- Just the parties that reach the threshold qualify, and their seats are their overall votes rounded
  by one divisor.
- Every district and every party gets exactly its seats.
- Each entry is its votes rounded by the two divisors, and every exact half is marked as a tie.
- A case is called impossible only if no party qualifies, or it has a real shortage.

**Proved** of any outcome that passes the audit (src/harms.stet):
- A party never wins a seat where it had no votes.
- A party with more votes is never entitled to fewer seats.
- With a reported shortage, no table at all gives the districts and those parties their seats.

**Proved** of every route, trusting the server library's store, sign-in and clock:
- Only the office calls an election, appoints officers or discards a return.
- A return is submitted by one of its district's officers, and confirmed unchanged by another.
- A result is saved only after polls close, with exactly every district's confirmed votes.
- An election, a result and a counted return never change.
- Only one function can open a sealed return, and it refuses a time before polls close. Other code
  can only test a complete guess, as confirming does.

**Only tested:**
- That the count always ends with an outcome that passes the audit.
- That the marked ties are just the entries that could go another way, that they're settled as
  NOTES.md says, and that no other settling would save an impossible case. Small elections are
  compared with a search of every table.
- That the routes read the figures, save the audited outcome and write its JSON faithfully.
  test/largest.py checks the largest elections from their JSON alone.
- That no reply gives away a sealed vote, and that nothing acknowledged is lost in a crash.

The seal isn't encryption: whoever can read the data folder or set the machine's clock can break it.
The office is trusted to appoint two different people.
