// The words in a result that say how to check it. They're written afresh for each request, so an
// edit here would change results that have been published.
import ./count { Outcome }
import ./election { Election }

pub fn explain(election: Election, outcome: Outcome) -> Text {
  // With none of the optional terms, a result says only how to check its table, or why it has none.
  has_terms = election.has_optional_terms()
  var parts = List<Text>()
  match outcome {
    :awarded(_, _) => {}
    :unplaceable(_, _) =>
      parts.push(if election.leader_gets_seat { why_short_of_promises } else { why_short })
    :no_party_qualifies => parts.push(why_none)
  }

  if has_terms { parts.append(who_qualifies(election)) }
  if outcome is :awarded(_, _) or (has_terms and outcome is :unplaceable(_, _)) {
    parts.append(how_to_round(election, outcome is :awarded(_, _)))
  }

  parts.join(" ")
}

const why_short = "No seat table exists. The districts under shortage have more seats to fill than "
  + "all the parties with votes in them are entitled to."

const why_short_of_promises =
  "No seat table keeps every promise. The districts under shortage have "
    + "more seats to fill than all the parties with votes in them are entitled to, where both figures "
    + "leave out promised seats, wherever those were promised."

const why_none = "No seat table exists, because no party qualifies."

const voters = "An entry's voters are its votes divided by its district's seats, rounded to the "
  + "nearest whole number. There an exact half goes up, and isn't a tie. A party's voters are the "
  + "sum of its entries', and total_voters is the sum of all parties'."

const reached_in =
  "It also qualifies, in every district, if its reached_in isn't empty. That lists "
    + "the districts where it has at least one vote, and at least district_threshold_percent of all "
    + "the votes."

const leaders = "A district's leaders are the qualifying parties with the most votes there, if any "
  + "has a vote. A sole leader is promised one seat there, and a shared lead promises nothing. A "
  + "party's minimum_seats is the number of seats promised to it."

const entries =
  "Its seats in a district are its votes there divided by the district's divisor and by its own."

const rounding = "Round each to the nearest whole number. An exact half is a tie, marked won if it "
  + "was rounded up and lost if down."

const minimums =
  "But a party's seats are never fewer than its minimum_seats, nor a sole leader's in "
    + "its district fewer than 1, and an exact half is a tie only if rounding it down would still keep "
    + "that minimum."

// The field that counts for a party overall.
fn support(election: Election) -> Str {
  if election.vote_per_seat { "voters" } else { "votes" }
}

fn who_qualifies(election: Election) -> List<Text> {
  field = support(election)
  var parts = List<Text>()
  if election.vote_per_seat { parts.push(voters) }
  parts.push("A party qualifies if its {field} are at least threshold_percent of total_{field}.")
  if election.district_threshold_percent is not none { parts.push(reached_in) }
  parts.push("A party with no {field} never qualifies.")
  if election.leader_gets_seat { parts.push(leaders) }
  parts
}

fn how_to_round(election: Election, has_table: Bool) -> List<Text> {
  var parts = List<Text>()
  parts.push("A qualifying party's seats are its {support(election)} divided by overall_divisor.")
  if has_table { parts.push(entries) }
  parts.push(rounding)
  if election.leader_gets_seat { parts.push(minimums) }
  parts
}
