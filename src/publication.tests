import ./poll { Votes }
import ./samples { poll_of, published }

test "a table is published with short divisors that reproduce it" {
  found =
    published(poll_of([7, 5, 8], [[123, 912, 312, 9], [45, 714, 255, 0], [815, 414, 215, 0]], 5))
  expect found.outcome == :awarded and not found.has_ties and found.total_votes == 3_814
  expect found.parties.map(party => party.seats) == [5, 11, 4, 0]
  expect found.districts.map(district => district.entries.filter_map(entry => entry.seats))
    == [[1, 4, 2, 0], [0, 4, 1, 0], [4, 3, 1, 0]]
  expect found.overall_divisor == "190"
  expect found.districts.filter_map(district => district.divisor) == ["220", "200", "170"]
  expect found.parties.filter_map(party => party.divisor) == ["1.1", "0.95", "0.9"]
}

fn typed_in(divisor: Text?) -> F64 { divisor?.to_float() else panic("a divisor is a decimal") }

// Each party stands in two districts, and has to take its seats in the one where it's weaker.
test "a calculator that shows nine places gives every entry of a long chain of districts" {
  var votes = List.filled(25, List.filled(24, Votes(0)))
  for party in 0..24 {
    votes[party][party] = 1_000 + party
    votes[if party == 0 { 24 } else { party - 1 }][party] = 9_000 - 3 * party
  }

  found = published(poll_of(List.filled(23, 5) + [4, 1], votes))
  expect not found.has_ties
  for district in found.districts {
    for party, entry in district.entries {
      divisor = typed_in(district.divisor) * typed_in(found.parties[party].divisor)
      shown = (F64(entry.votes) / divisor).round_to(9)
      expect (shown - F64(entry.seats else panic("there's a table"))).abs() < 0.5
    }
  }
}

test "a tie among the parties is declared, and so is one in the table" {
  overall = published(poll_of([3], [[6, 6]]))
  expect overall.has_ties and overall.parties.map(party => party.tie) == [Tie.won, Tie.lost]

  local = published(poll_of([3, 3], [[100, 100], [100, 100]]))
  expect local.has_ties and local.parties.all(party => party.tie is none)
  expect json.encode(local.districts[1])
    == `{"name":"D1","seats":3,"divisor":"200/3","entries":[`
      + `{"party":"P0","votes":100,"seats":1,"tie":"lost"},`
      + `{"party":"P1","votes":100,"seats":2,"tie":"won"}]}`
}

test "an impossible case has its reason and its votes, and no table" {
  short = published(poll_of([1, 3], [[90, 0], [0, 30]]))
  expect short.outcome == :impossible and short.parties.map(party => party.seats) == [3, 1]
  expect short.shortage
    == ShortageResult { districts: ["D1"], seats_to_fill: 3, parties: ["P1"], seats_available: 1 }
  expect short.districts[1].entries[1] == Entry { party: "P1", votes: 30, seats: none, tie: none }

  empty = published(poll_of([1], [[0]]))
  expect empty.outcome == :impossible and empty.explanation.contains("no party qualifies")
}
