# Notes

## Open questions about the spec
- **Which parties qualify?** The spec doesn't say. Each election sets a share of all the votes that
  a party has to reach. A party with no votes never qualifies.
- **Which rounding?** It doesn't say. Both steps round to the nearest seat (Sainte-Laguë), as Zurich
  does, and a party's overall vote is the plain sum of its votes in the districts.
- **Who wins a tie?** It only says that ties are declared. The seat goes to whichever comes first in
  the election's lists, which are fixed before any return arrives. An office that wants lots draws
  them to order those lists.
- **How does an officer confirm what's sealed?** By entering the same figures, without seeing the
  first officer's.
- **Do returns open at the moment that polls close?** They open with the count, which the office
  starts after polls close, once every district has confirmed. So a late district can't see the
  others' figures first.

## Rules that must always hold
1. Every district gets exactly its seats, and every party exactly those that its overall vote
   entitles it to.
2. Anyone can reproduce each entry from the votes and the published divisors, and every tie is
   declared.
3. A party never wins a seat where it had no votes.
4. When no seat table can exist, the result says so and why. It never says so when one can.
5. Nobody sees a return's votes before polls close.
6. No return counts until a second officer of its district has confirmed those very figures.
7. A published result never changes, and nor does the election or a return that it came from.
