# Reviews

## 2027-01-09, after extensions were added (3b61700)

**No bug found.**

### What was tried
All of it went through the built server.
- 8,000 random elections of up to 12 districts and 8 parties, full of zeros and ties, under every
  mix of the terms. Each result was checked from its JSON by the checks in test/largest.py. A
  separate search agreed on which were impossible, and on who got each tied seat overall.
- 20 elections of the largest size. The slowest count took 61 seconds, as README.md warns.
- Odd times, thresholds, figures, names, district numbers and pages of the list.
- A stranger on each route for the office or an officer, repeats with and without a key, 20 guesses
  at once, the same count 8 times at once, and 60 readers of a 38 MB result during a count.
- An extension, a discard, a replaced return, a kill and a shutdown, each in the middle of a count.
- The first release's data in this build, a second server on one folder, and a data file cut short.

Not tried: setting the machine's clock, and a full disk.

### For the owner to decide
Each of these was seen, and none breaks the spec. The likeliest to hurt come first.
1. **A mistyped extension can't be undone.** After one to 2072 in place of 2027, the right time got
   400 `earlier_closing` and the count got 409 `polls_open`. The ticket asks for that, but the only
   way out is to call another election and collect every return again. Should an extension have a
   limit?
2. **Votes cast in the extra time can be left out with no warning.** A district confirmed 900 and
   100, and polling was extended. Its new figures got 409 `already_confirmed`, and the count
   published the old ones for good. The office has to remember to discard such a return. Nothing
   shows that a return was confirmed before polls closed, with or without an extension.
3. **An order to extend that comes after the count** gets 409 `counted`. It's the open question in
   NOTES.md.
4. **One district can make the whole result impossible, for good.** It happened when a one-seat
   district voted only for a local party that missed the 5% threshold. An earlier ticket chose this.
5. **The office alone can change a district's votes.** It discarded a confirmed 900 to 100, and two
   new accounts sent in 100 to 900. The result shows no sign of that. An earlier ticket chose to
   trust the office.
6. **An office account can't be removed.** After a restart with a new `OFFICE_NAME`, the old
   account's token still worked as the office. A new `OFFICE_PASSWORD` under the old name was
   ignored. So whoever steals that password, and changes it, keeps the office's powers. README.md
   doesn't say so.
7. **Anyone may take a name that looks like another.** `оffice`, with a Cyrillic о, signed up and
   could be appointed. Two parties' names may also differ by just an invisible character.
8. **The seal has the gaps that README.md names.** A sealed figure was found unencrypted in the data
   folder. With an officer's token and `idempotency-key`, 200 guesses picked out that officer's
   figures, even after their dismissal. A new submission gave a guesser more tries.
9. **A data file that's cut short after a crash is accepted,** with a line in the log. That lost an
   acknowledged extension, and the election was then counted at its old time. After a clean stop,
   the server refuses such a file. This is the store's way, so check any copy of a crashed server's
   data.
10. **Some divisors don't fit a calculator.** A contrived chain of 100 districts, with two parties
    in each, gave a divisor of 131 characters, nearly all zeros. With the most lopsided votes it was
    774. A result that the first release saved also keeps its shortage of too few districts, as
    README.md says.

## 2027-01-09, a second look at the same code (25d10db)

**No bug found.**

### What was tried
It looked where the review above didn't. All but the last line went through the built server.
- 4,500 random elections of up to 120 districts and 100 parties, under every mix of the terms, and
  19 new shapes of 300 districts and 100 parties, such as one district with 2,701 seats. Each result
  in which a party qualified passed the checks in test/largest.py. The slowest count took 23 seconds.
- Counts, returns, extensions and logins while up to 2,000 strangers read. Then a server with 128 MB,
  under 1,000 readers or 400 who stalled. Readers got some 503s, and all the writes succeeded.
- Six large elections counted at once, twice each, and a caller who hung up during a count.
- Storage that filled in the middle of returns and tries, by a limit on file size, and memory that
  filled with elections. After a kill, just what had been acknowledged was there.
- The data folder reached through a link, removed, and replaced while in use.
- Data from the release before extensions, and going back to that release, which refuses to start
  rather than forget an extension.
- 47 odd account names, from sign-up to dismissal. Figures with a repeated party or odd numbers, and
  whether the log shows them. Old tokens after a logout or a new password, and a restart. README.md's
  example, as written.
- In simulation: the clock set back before and after a count, a year's pause before a confirmation,
  and a count on a full disk.

Not tried: a proxy, backups, and handing over to a new process with `STET_TAKE_OVER`.

### For the owner to decide
Each of these was seen, and none breaks the spec. They go on from the list above, worst first.

11. **A late repeat of a discard removes the corrected return.** The office discarded a return, and
    the district sent in and confirmed new figures. The same `DELETE` again got 204, and the district
    was `missing`. A discard can't say which return it means, so send it with an `idempotency-key`.
12. **An officer can replace a colleague's return, and the office can't tell.** Ann submitted 900 and
    100, and Bo then submitted 100 and 900. The office saw only that Bo had submitted, and no tries.
    NOTES.md chose this. The new figures still need a second officer.
13. **A party can lose a tie that it could never have won, and the result doesn't say why.** Two
    districts have 1 and 2 seats. The first party has 300 votes in the first, and the second 300 in
    the second. The first party is marked `"tie": "lost"`, though it's listed first, since it has no
    room for another seat. That's the rule in NOTES.md, but the `explanation` never says how ties are
    settled. README.md's "each marked tie could really go the other way" holds for a party's tie only
    if the districts are left out of it.
14. **`/healthz` says 200 while nothing can be saved.** With the data folder removed or replaced,
    returns got 503 and the health check still passed. Once, a return sent just after the folder was
    replaced got 204, and was `missing` after a restart. So stop the server before restoring its data.
15. **A stranger can take the name meant for a new office account.** After someone signed up as
    `office2`, a restart with that `OFFICE_NAME` added no office, with just a warning in the log. The
    stranger gained nothing, and another name would do.
16. **Two Turkish names may differ only by case.** The parties `IŞIK` and `Işık` were accepted
    together, since case goes by Unicode's default rules. NOTES.md says that names must differ by
    more than case.
