import ./poll { Votes }
import ./samples { poll_of, published }

// With districts of 1 and 3 seats, these have a table, a shortage, and no party that qualifies.
const placeable: List<List<Votes>> = [[90, 10], [30, 30]]
const short: List<List<Votes>> = [[90, 0], [0, 30]]
const empty: List<List<Votes>> = [[0, 0], [0, 0]]

test "with none of the optional terms, the words are those that have always been published" {
  expect published(poll_of([1, 3], placeable)).explanation
    == "A qualifying party's seats are its votes divided by overall_divisor. Its seats in a "
      + "district are its votes there divided by the district's divisor and by its own. Round each "
      + "to the nearest whole number. An exact half is a tie, marked won if it was rounded up and "
      + "lost if down."
  expect published(poll_of([1, 3], short)).explanation
    == "No seat table exists. The districts under shortage have more seats to fill than all the "
      + "parties with votes in them are entitled to."
  expect published(poll_of([1, 3], empty)).explanation
    == "No seat table exists, because no party qualifies."
}

test "with a vote for each seat, the words say where voters take the place of votes" {
  votes = each(placeable, short, empty)
  words = published(poll_of([1, 3], votes, vote_per_seat: true)).explanation
  expect words.contains("its voters are at least threshold_percent of total_voters")
  expect words.contains("its voters divided by overall_divisor") == (votes != empty)
  expect words.contains("its votes there divided by") == (votes == placeable)
  expect words.starts_with("No seat table exists") == (votes != placeable)
}

test "with a district threshold, the words give both ways to qualify" {
  words = published(poll_of([1, 3], each(placeable, short, empty), 5, 30)).explanation
  expect words.contains("its votes are at least threshold_percent of total_votes")
  expect words.contains("at least district_threshold_percent") and not words.contains("voters")
}

test "with a seat for each leader, the words give the minimums, and what a shortage leaves out" {
  votes = each(placeable, short, empty)
  words = published(poll_of([1, 3], votes, leader_gets_seat: true)).explanation
  expect words.contains("A sole leader is promised one seat there")
  expect words.contains("never fewer than its minimum_seats") == (votes != empty)
  expect words.contains("leave out promised seats") == (votes == short)
}
