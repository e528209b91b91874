# Notes

## Open questions about the spec
None.

## Rules that must always hold
1. Every district gets exactly its seats, and every party exactly those that it's entitled to under
   the election's terms.
2. Under any terms, anyone can reproduce who qualifies, each entitlement and each entry from the
   result alone, and every tie is declared.
3. A party never wins a seat where it had no votes.
4. When no seat table can exist under the election's terms, the result says so and why. It never
   says so when one can.
5. Nobody sees a return's votes before the count, which is after polls close. All that anyone can
   learn is whether a try at confirming it matched, and each submission allows three tries. Each
   try is recorded for good, under the officer who made it. No other answer tells whether a guess
   matches, even to someone with an officer's login and key.
6. No return counts until a second officer of its district has entered those very figures, in one of
   those tries.
7. A published result never changes, and nor does the election or a return that it came from.
8. Where the election promises it, every sole leader has a seat in its district in any published
   table.
9. Only the office can move a closing time, and it only ever moves later. One extension moves it at
   most 168 hours past the later of now and the present closing time.
10. Once an extension is acknowledged, the election isn't counted before the new time.
11. Once a new office account is added, no earlier one can ever act again.
12. A return that was submitted before an extension is always marked, and a later one never is. That
    leaves out extensions that were made before returns had such a mark.

## Replacing the office
- The server also refuses to start if an unused `OFFICE_NAME` can't be added, as when
  `OFFICE_PASSWORD` is missing or too short. The earlier office then hasn't been shut out.
- An empty `OFFICE_NAME` is the same as none, and the name's case doesn't matter.
- A replaced office's login gets 403 `shut_out` with the right password. Its name stays taken, and
  it can't be an officer.

## Extending polling
- Until the count, the office may move `closes_at` to a later time in the future, as often as it
  likes, even if polls have closed. `extended_from` is always the time that it was called with.
- The time is judged first: 400 `already_closed`, then 400 `earlier_closing`, then 400 `too_far`,
  then 200 with no change if it's the present closing time. Only a time that would move it gets 409
  `counted`.
- Officers, returns and tries stay as they are. So a confirmed return still stands, and the office
  has to discard it if that district has more votes to report.
- An extension that's saved while a count is running stops that count from being published. The
  count gets 409 `polls_open`, or 409 `closing_changed` if the new time has passed too, and then it
  can be asked for again at once.

## The optional terms
An election may use any of `vote_per_seat`, `district_threshold_percent` and `leader_gets_seat`.
- `false` is the same as leaving one out, for all three. `null` is refused, as it is for
  `threshold_percent`. A district threshold of 0 is in use, and one vote anywhere reaches it.
- A term and its fields are shown only when it's in use, and then whatever the outcome. The result's
  `explanation` says how to check it under those terms.
- With `vote_per_seat`, an entry's voters are its votes divided by its district's seats, to the
  nearest whole number. An exact half goes up, and isn't a tie. A party's voters are the sum of its
  entries', and replace its votes for `threshold_percent` and the overall division. The table, the
  district threshold and the leaders still go by votes.
- A party also qualifies, everywhere, if in any one district it has a vote and at least
  `district_threshold_percent` of all the votes. A party with no voters never qualifies, though its
  `reached_in` still lists such districts.
- With `leader_gets_seat`, a district's leaders are the qualifying parties with the most votes
  there, if any has a vote. A sole leader is promised one seat there. A shared lead promises
  nothing, and isn't a tie.
- A promised entry is never less than 1, and a party's entitlement is never less than the seats
  promised to it. The assembly doesn't grow, so such a party may have more seats than a larger one.
  An exact half is a tie only if rounding it down would keep that minimum.
- If no table keeps every promise, the result is impossible. Both figures in its `shortage` leave
  out promised seats, wherever those were promised.

## Other rules
- Each election sets a share of all the votes that a party has to reach. A party with no votes never
  qualifies.
- Both steps round to the nearest seat (Sainte-Laguë). By default, a party's overall vote is the
  plain sum of its votes in the districts.
- A tied seat goes to whichever comes first in the election's lists. An office that wants lots draws
  them to order those lists.
- Returns open with the count, and not at the moment that polls close, so a late district can't see
  the others' figures first.
- The office is trusted. It alone appoints officers, discards confirmed returns and sees who signed
  them.
- Seats are never left empty, so a district with no votes for any qualifying party makes the whole
  result impossible.
- Apart from an extension, an election's terms can't be edited or removed, and polls have to close
  in the future. To mend any other mistake, the office calls another election.
- Names of districts and of parties must differ by more than case.
- Each threshold has up to two decimal places. Exactly reaching it is enough, and the votes of
  parties that miss it are part of the total.
- A tied seat in the overall division passes over a party that has no room for another in the
  districts where it had votes, so a tie never makes a table impossible when one exists.
- Of tables that tie, the one published gives the most to the first district's first party, then its
  second, and so on.
- By default, a district's strongest party isn't promised a seat there.
- Returns may be submitted and confirmed before or after polls close, until the count.
- Any of a district's officers may replace its unconfirmed return, and no record of the old one is
  kept.
- A return's three tries are shared by all of its district's officers. A request that's refused
  before its figures are compared takes none.
- An officer's keys are shared by all districts and elections, and by submissions and tries. A wrong
  try uses up its key too, so corrected figures need a new one. After a day a key is free again, and
  figures under it are then a new submission or a new try.
- A person may be an officer of several districts. The office's account can't be an officer.
- A return can't be confirmed while its submitter isn't an officer of that district. One that was
  already confirmed stands. One that's also `locked` keeps that status, but a try at it gets 409
  `submitter_dismissed`.
- An impossible outcome is published with the votes, and is as final as any other.
- Anyone may sign up under any free name, so the office should ask each officer for theirs before it
  appoints them. That goes for an email address too, since nothing checks whose it is. Accounts
  can't be deleted.
