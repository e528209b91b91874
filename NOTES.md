# Notes

## Open questions about the spec
- **Which parties qualify?** The spec doesn't say. Each election sets a share of all the votes that
  a party has to reach. A party with no votes never qualifies.
- **Which rounding?** It doesn't say. Both steps round to the nearest seat (Sainte-Laguë), as Zurich
  does, and a party's overall vote is the plain sum of its votes in the districts.
- **Who wins a tie?** It only says that ties are declared. The seat goes to whichever comes first in
  the election's lists, which are fixed before any return arrives. An office that wants lots draws
  them to order those lists.
- **How does an officer confirm what's sealed?** By entering the same figures, without seeing the
  first officer's. Each try is also a guess at them, so a return allows three, and then has to be
  submitted again. The spec gives no number.
- **Do returns open at the moment that polls close?** They open with the count, which the office
  starts after polls close, once every district has confirmed. So a late district can't see the
  others' figures first.
- **Should anything check the office?** The spec doesn't say, so it's trusted. It alone appoints
  officers, discards confirmed returns and sees who signed them. The alternative is to publish each
  return's signers and discards with the result.
- **Should one district be able to void an election?** If no qualifying party has a vote in it, its
  seats can't be filled, so the whole result is impossible, and final. The alternative is to leave
  those seats empty and award the rest.

## Rules that must always hold
1. Every district gets exactly its seats, and every party exactly those that its overall vote
   entitles it to.
2. Anyone can reproduce each entry from the votes and the published divisors, and every tie is
   declared.
3. A party never wins a seat where it had no votes.
4. When no seat table can exist, the result says so and why. It never says so when one can.
5. Nobody sees a return's votes before the count, which is after polls close. All that anyone can
   learn is whether a try at confirming it matched, and each submission allows three tries. Each
   try is recorded for good, under the officer who made it.
6. No return counts until a second officer of its district has entered those very figures, in one of
   those tries.
7. A published result never changes, and nor does the election or a return that it came from.

## Other rules
- An election's terms can't be edited or removed, and polls have to close in the future. To mend a
  mistake, the office calls another election.
- Names of districts and of parties must differ by more than case.
- The threshold has up to two decimal places. Exactly reaching it is enough, and the votes of
  parties that miss it are part of the total.
- A tied seat in the overall division passes over a party that has no room for another in the
  districts where it had votes, so a tie never makes a table impossible when one exists.
- Of tables that tie, the one published gives the most to the first district's first party, then its
  second, and so on.
- A district's strongest party isn't promised a seat there.
- Returns may be submitted and confirmed before or after polls close, until the count.
- Any of a district's officers may replace its unconfirmed return, and no record of the old one is
  kept.
- A return's three tries are shared by all of its district's officers. A request that's refused
  before its figures are compared takes none, and nor does a repeat with the same `idempotency-key`.
  A wrong try uses up its key, so corrected figures need a new one.
- A person may be an officer of several districts. The office's account can't be an officer.
- A dismissed officer's return can't be confirmed, though its status is still `submitted`. One that
  was already confirmed stands.
- An impossible outcome is published with the votes, and is as final as any other.
- Anyone may sign up under any free name, so the office should ask each officer for theirs before it
  appoints them. That goes for an email address too, since nothing checks whose it is. Accounts
  can't be deleted.
