// These check how ties are settled in elections that are too large for the search in count.tests.
// uniqueness.stet proves that right outcomes differ only at the declared ties, so the model needs
// only to try those, in the order of the lists. It shares no code with the count.
import random
import ./audit
import ./entitlement { divide_among_parties }
import ./law { Standing }
import ./poll { Poll, Votes }
import ./rounding { Award }
import ./samples { poll_of, promised_with_no_threshold, with_leaders }

type Rows = List<List<Int>>

// Seats that are still to be placed, and how many more each cell can take.
data Problem { room: Rows, district_seats: List<Int>, party_seats: List<Int> }

fn Problem.most_placed(self) -> Int {
  var held = @room.map(row => row.map(_ => 0)), placed = 0
  for party, seats in @party_seats {
    for _ in 0..seats {
      var is_tried = List.filled(@party_seats.size, false)
      if @seat(party, edit held, edit is_tried) { placed += 1 }
    }
  }

  placed
}

// Gives the party a vacant seat, or one whose holder can be seated somewhere else.
fn Problem.seat(self, party: Int, edit held: Rows, edit is_tried: [Bool]) -> Bool {
  if is_tried[party] { return false }
  is_tried[party] = true
  for district, size in @district_seats {
    if held[district][party] == @room[district][party] { continue }
    var is_free = held[district].sum() < size
    for other in 0..@party_seats.size {
      if is_free or held[district][other] == 0 { continue }
      is_free = @seat(other, edit held, edit is_tried)
      if is_free { held[district][other] -= 1 }
    }

    if is_free {
      held[district][party] += 1
      return true
    }
  }

  false
}

fn Problem.has_solution(self) -> Bool {
  (@district_seats + @party_seats).all(seats => seats >= 0)
    and @most_placed() == @district_seats.sum()
}

// What's left once a tied cell has been given `seats`, which is 0 or 1.
fn Problem.settled(self, district: Int, party: Int, seats: Int) -> Problem {
  var rest = copy self
  rest.room[district][party] = 0
  rest.district_seats[district] -= seats
  rest.party_seats[party] -= seats
  rest
}

fn tied_seats(award: Award) -> Int {
  if award.tie is some(:won) { 1 } else { 0 }
}

// Every way to hand out the tied seats, with those that favor the earlier parties first.
fn settlings(awards: [Award], seats: Int) -> Rows {
  first = awards.first() else return if seats == 0 { [List<Int>()] } else { [] }
  var found = Rows()
  for extra in reverse 0..=(if first.tie is none { 0 } else { min(seats, 1) }) {
    for rest in settlings(awards[1..], seats - extra) {
      found.push([first.seats - tied_seats(first) + extra] + rest)
    }
  }

  found
}

// Returns whether any settling can be placed.
fn expect_parties_in_order(poll: Poll, awards: [Award]) -> Bool {
  promised = promised_with_no_threshold(poll)
  district_seats =
    List.filled_by(promised.size, at => poll.district_seats()[at] - promised[at].sum())
  room = poll.votes.map(row => row.map(votes => if votes > 0 { district_seats.sum() } else { 0 }))
  options = settlings(awards, awards.sum(award => tied_seats(award)))
  placed = options.map(option => {
    party_seats = List.filled_by(option.size, at => option[at] - promised.sum(row => row[at]))
    expect party_seats.all(seats => seats >= 0)
    Problem { room, district_seats, party_seats }.most_placed()
  })

  best = placed.find_where(seats => seats == placed.max()) else panic("there's always a settling")
  expect awards.map(award => award.seats) == options[best]
  placed[best] == district_seats.sum()
}

fn expect_entries_in_order(awards: [List<Award>]) {
  tied = Problem {
    room: awards.map(row => row.map(award => if award.tie is none { 0 } else { 1 })),
    district_seats: awards.map(row => row.sum(award => tied_seats(award))),
    party_seats: List.filled_by(awards[0].size, party => awards.sum(row => tied_seats(row[party]))),
  }

  var rest = copy tied
  for district, row in awards {
    for party, award in row {
      if award.tie is none { continue }
      won = tied_seats(award)
      expect tied.settled(district, party, 1 - won).has_solution()  // so it's a true tie
      expect (won == 1) == rest.settled(district, party, 1).has_solution()
      rest = rest.settled(district, party, won)
    }
  }
}

// Each party has one vote in as many districts as each other, or three times that, so most of these
// have ties in both steps. The fewer those districts are, the likelier that no table exists.
fn tied_poll(edit rng: random.Rng) -> Poll {
  (districts, parties) = (3 + rng.below(12), 3 + rng.below(8))
  (stands_in, most_seats) = (1 + rng.below(districts), 1 + rng.below(3))
  var votes = List.filled(districts, List.filled(parties, Votes(0)))
  var order = List.filled_by(districts, district => district)
  rng.shuffle(edit order)
  for party in 0..parties {
    if rng.below(3) == 0 { rng.shuffle(edit order) }
    each_district: Votes = if rng.below(4) == 0 { 3 } else { 1 }
    for at in 0..stands_in {
      votes[order[(party * stands_in + at) % districts]][party] = each_district
    }
  }

  poll_of(List.filled_by(districts, _ => 1 + rng.below(most_seats)), votes)
}

test "ties go by the order of the lists, with up to 14 districts and 10 parties" (seed: u64) {
  set_time_limit(2m)
  var rng = random.new(seed)
  poll = with_leaders(tied_poll(edit rng), each(false, true))
  match audit.audited_count(poll).outcome {
    :awarded(found, seats) => {
      expect expect_parties_in_order(poll, found.awards)
      expect_entries_in_order(seats.awards)
    }
    :unplaceable(found, _) => expect not expect_parties_in_order(poll, found.awards)
    :no_party_qualifies => panic("every party has votes")
  }
}

// Each party's quotient is 29.5, so 50 of them get a 30th seat. The even ones stand only in the
// first 150 districts, which have room for just ten of those.
test "ties go by the order of the list among the parties of the largest election" {
  votes = List.filled_by(300, district => List.filled_by(100, party => {
    Votes(if party % 2 == 1 { 1 } else if district < 150 { 2 } else { 0 })
  }))

  seats = List.filled_by(300, district => if 110 <= district < 160 { 9 } else { 10 })
  poll = poll_of(seats, votes)
  :placeable(found) = divide_among_parties(poll, Standing(poll)) else panic("a table exists")
  for party, award in found.awards {
    wins = if party % 2 == 0 { party < 20 } else { party < 80 }
    expect award
      == if wins { Award { seats: 30, tie: :won } } else { Award { seats: 29, tie: :lost } }
  }
}
