// These compare the count with a model that tries every way to hand out the seats. It knows nothing
// of divisors: a Sainte-Laguë result is one that has the greatest product of votes / (2k - 1), over
// each cell's first, second, … kth seat. Where seats are promised, it's the greatest of those that
// keep every promise.
import big { Nat }
import random
import ./audit
import ./election { Election, Percent }
import ./poll { Votes }
import ./samples { poll_of, promised_by }

type Rows = List<List<Int>>

// Every way to share `total` seats among those with votes, with the first's larger shares first.
fn sharings(votes: [Int], total: Int) -> Rows {
  if votes.is_empty() {
    return if total == 0 { [List<Int>()] } else { [] }
  }

  var found = Rows()
  for first in reverse 0..=(if votes[0] > 0 { total } else { 0 }) {
    for rest in sharings(votes[1..], total - first) { found.push([first] + rest) }
  }

  found
}

fn tables(votes: [List<Int>], district_seats: [Int]) -> List<Rows> {
  if votes.is_empty() { return [Rows()] }
  rests = tables(votes[1..], district_seats[1..])
  sharings(votes[0], district_seats[0]).flat_map(row => rests.map(rest => [row] + rest))
}

fn keeping(promised: Rows, candidates: [Rows]) -> List<Rows> {
  candidates.filter(seats => every district, row in promised {
    every party, least in row { seats[district][party] >= least }
  })
}

fn merit(votes: Rows, seats: Rows) -> (Nat, Nat) {
  var top = Nat.from_u64(1), bottom = Nat.from_u64(1)
  for district, row in seats {
    for party, held in row {
      for k in 1..=held {
        top = top.mul(Nat.from_u64(u64(votes[district][party])))
        bottom = bottom.mul(Nat.from_u64(u64(2 * k - 1)))
      }
    }
  }

  (top, bottom)
}

fn fairest(votes: Rows, candidates: [Rows]) -> List<Rows> {
  var best = List<Rows>(), best_merit = (Nat.zero(), Nat.from_u64(1))
  for candidate in candidates {
    (top, bottom) = merit(votes, candidate)
    order = top.mul(best_merit.1).compare(best_merit.0.mul(bottom))
    if order > 0 {
      best.clear()
      best_merit = (top, bottom)
    }

    if order >= 0 { best.push(candidate) }
  }

  best
}

fn column_sums(rows: Rows) -> List<Int> {
  List.filled_by(rows[0].size, party => rows.sum(row => row[party]))
}

// The awards have to be `chosen`, and be marked as tied just where the equally fair ones differ.
fn expect_awards(awards: [List<Award>], chosen: Rows, equally_fair: [Rows]) {
  for district, row in chosen {
    for party, seats in row {
      options = equally_fair.map(other => other[district][party])
      expect awards[district][party].seats == seats
      expect (awards[district][party].tie is some(:won)) == options.any(other => other < seats)
      expect (awards[district][party].tie is some(:lost)) == options.any(other => other > seats)
    }
  }
}

fn voters(votes: Int, seats: Int) -> Int {
  votes / seats + if 2 * (votes % seats) >= seats { 1 } else { 0 }
}

fn has_share(row: [Int], party: Int, threshold: Percent) -> Bool {
  row[party] > 0 and row[party] * 10_000 >= threshold.units * row.sum()
}

fn only(qualifies: [Bool], rows: Rows) -> Rows {
  rows.map(row => List.filled_by(row.size, party => if qualifies[party] { row[party] } else { 0 }))
}

fn expect_as_model(poll: Poll) {
  outcome = audit.audited_count(poll).outcome
  (terms, cast) = (poll.election, poll.votes.map(row => row.map(n => Int(n))))
  district_seats = terms.districts.map(district => Int(district.seats))
  totals = column_sums(List.filled_by(cast.size, district => cast[district].map(n => {
    if terms.vote_per_seat { voters(n, district_seats[district]) } else { n }
  })))

  qualifies = List.filled_by(totals.size, party => {
    is_strong = terms.district_threshold_percent is some(threshold)
      and cast.any(row => has_share(row, party, threshold))
    totals[party] > 0 and (is_strong or has_share(totals, party, terms.threshold_percent))
  })

  (votes, overall) = (only(qualifies, cast), only(qualifies, [totals]))
  promised = promised_by(terms, votes)
  divisions =
    fairest(overall, keeping([column_sums(promised)], tables(overall, [district_seats.sum()])))
  if divisions.is_empty() {
    expect outcome is :no_party_qualifies
    return
  }

  all_tables = keeping(promised, tables(votes, district_seats))
  for division in divisions {
    best = fairest(votes, all_tables.filter(seats => column_sums(seats) == division[0]))
    if best.is_empty() { continue }
    :awarded(entitlement, found) = outcome else panic("a table exists")
    expect_awards([entitlement.awards], division, divisions)
    expect_awards(found.awards, best[0], best)
    return
  }

  expect outcome is :unplaceable(_, _)
}

// Short menus of votes make ties and empty cells common.
const menus: List<List<Votes>> = [
  [0, 1],
  [1, 1, 3],
  [0, 1, 3, 5, 9, 15],
  [0, 0, 1, 1_000, 1_000_000_000],
  [999_999_999, 1_000_000_000, 333_333_333],
  [0, 17, 230, 411, 1_009, 2_750, 3_333, 8_191],
]

const thresholds: List<Percent> = [0, 0, 10, 25, 50]

fn small_poll(edit rng: random.Rng) -> Poll {
  (districts, parties) = (1 + rng.below(4), 1 + rng.below(4))
  menu = menus[rng.below(menus.size)]
  seats = List.filled_by(districts, _ => 1 + rng.below(if districts * parties > 9 { 2 } else { 4 }))
  votes = List.filled_by(districts, _ => List.filled_by(parties, _ => menu[rng.below(menu.size)]))
  poll_of(seats, votes, thresholds[rng.below(thresholds.size)])
}

test "the count matches a search of every table" (seed: u64) {
  var rng = random.new(seed)
  expect_as_model(small_poll(edit rng))
}

test "the count matches a search of every table under the optional terms" (seed: u64) {
  set_time_limit(2m)
  var rng = random.new(seed)
  poll = small_poll(edit rng)
  election = Election {
    ..poll.election,
    district_threshold_percent: each(none, some(thresholds[rng.below(thresholds.size)])),
    vote_per_seat: each(false, true),
    leader_gets_seat: each(false, true),
  }

  expect_as_model(Poll { ..poll, election })
}

test "the count matches a search for every small election of two districts and three parties" {
  choices: List<Votes> = [0, 1, 3]
  votes = List.filled_by(2, _ => List.filled_by(3, _ => choices[each(0..3)]))
  expect_as_model(poll_of([each(1, 2), 2], votes, leader_gets_seat: each(false, true)))
}
