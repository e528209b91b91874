# Notes

## Rules that must always hold
1. Every district gets exactly its seats, and every party exactly those that it's entitled to under
   the election's terms.
2. Under any terms, anyone can reproduce who qualifies, each entitlement and each entry from the
   result alone, and every tie is declared.
3. A party never wins a seat where it had no votes.
4. When no seat table can exist under the election's terms, the result says so and why. It never
   says so when one can.
5. Nobody sees a return's votes before the count, which is after polls close. All that anyone can
   learn is whether a try at confirming it matched, and each submission allows three tries. Each
   try is recorded for good, under the officer who made it. No other answer tells whether a guess
   matches, even to someone with an officer's login and key.
6. No return counts until a second officer of its district has entered those very figures, in one of
   those tries.
7. A published result never changes, and nor does the election or a return that it came from.
8. Where the election promises it, every sole leader has a seat in its district in any published
   table.
9. Only the office can move a closing time, and it only ever moves later. One extension moves it at
   most 168 hours past the later of now and the present closing time.
10. Once an extension is acknowledged, the election isn't counted before the new time.
11. Once a new office account is added, no earlier one can ever act again.
12. A return that was submitted before an extension is always marked, and a later one never is. That
    leaves out extensions that were made before returns had such a mark.

## Accounts
- Anyone may sign up under any free name, so the office should ask each officer for theirs before it
  appoints them. That goes for an email address too, since nothing checks whose it is. Accounts
  can't be deleted.
- A person may be an officer of several districts. No office account can be an officer, even once
  it's been replaced.
- A replaced office's name stays taken, and its login gets 403 `shut_out` with the right password.
- An empty `OFFICE_NAME` is the same as none, and the name's case doesn't matter.
- The server refuses to start if an unused `OFFICE_NAME` can't be added, as when `OFFICE_PASSWORD`
  is missing or too short. The earlier office then hasn't been shut out.

## Elections
- An election has to be called with a closing time in the future, and can't be removed. To mend a
  mistake that an extension can't, the office calls another.
- `null` is refused for `threshold_percent` and for each optional term.
- An extension's time is judged in this order: `already_closed`, `earlier_closing`, `too_far`, 200
  if it's the present closing time, and only then `counted`.

## Returns
- Returns may be submitted and confirmed before or after polls close, until the count.
- Any of a district's officers may replace its unconfirmed return, and no record of the old one is
  kept.
- A return's three tries are shared by all of its district's officers. A request that's refused
  before its figures are compared takes none.
- A confirmed return stands if its submitter is dismissed. A `locked` one keeps that status, but a
  try at it gets 409 `submitter_dismissed`.
- An officer's idempotency keys are shared by all districts and elections, and by submissions and
  tries. After a day a key is free again, and figures under it are then a new submission or a new
  try.

## The count
- Each threshold has up to two decimal places, and exactly reaching it is enough. It's a share of
  all the votes, including those of parties that miss it. A district threshold of 0 is in use, and
  it takes one vote in any district to reach it.
- With `vote_per_seat`, an exact half of a voter goes up, and isn't a tie. A party's voters are the
  sum of its entries'. The district threshold and the leaders still go by votes, so `reached_in` may
  list districts for a party that has no voters and can't qualify.
- With `leader_gets_seat`, a district's `leaders` has all who share the lead, and that isn't a tie.
  Nobody leads where no qualifying party has a vote. The assembly doesn't grow to keep a promise.
- Ties go by the order of the election's lists, so an office that wants lots draws them to order
  those. In the overall division, a tied seat goes to the first party that has room for it in the
  districts where it had votes, so a tie never makes a table impossible when one exists. Of tables
  that tie, the one published gives the most to the first district's first party, then its second,
  and so on.
- Seats are never left empty, and promises are never broken. So the whole result is impossible if a
  district has no votes for any qualifying party, or if no table keeps every promise. The figures in
  its `shortage` leave out promised seats wherever those were promised.
- An impossible outcome is published with the votes, and is as final as any other.
