import ./samples { poll_of }

fn published(poll: Poll) -> Publication {
  publish("e", Count { at: Moment.epoch(), poll, outcome: audit.audited_count(poll).outcome })
}

test "a table is published with short divisors that reproduce it" {
  found =
    published(poll_of([7, 5, 8], [[123, 912, 312, 9], [45, 714, 255, 0], [815, 414, 215, 0]], 5))
  expect found.outcome == :awarded and not found.has_ties and found.total_votes == 3_814
  expect found.parties.map(party => party.seats) == [5, 11, 4, 0]
  expect found.districts.map(district => district.entries.filter_map(entry => entry.seats))
    == [[1, 4, 2, 0], [0, 4, 1, 0], [4, 3, 1, 0]]
  expect found.overall_divisor == "190"
  expect found.districts.filter_map(district => district.divisor) == ["220", "200", "170"]
  expect found.parties.filter_map(party => party.divisor) == ["1.1", "0.95", "0.9"]
}

test "a tie among the parties is declared, and so is one in the table" {
  overall = published(poll_of([3], [[6, 6]]))
  expect overall.has_ties and overall.parties.map(party => party.tie) == [Tie.won, Tie.lost]

  local = published(poll_of([3, 3], [[100, 100], [100, 100]]))
  expect local.has_ties and local.parties.all(party => party.tie is none)
  expect json.encode(local.districts[1])
    == `{"name":"D1","seats":3,"divisor":"200/3","entries":[`
      + `{"party":"P0","votes":100,"seats":1,"tie":"lost"},`
      + `{"party":"P1","votes":100,"seats":2,"tie":"won"}]}`
}

test "an impossible case has its reason and its votes, and no table" {
  short = published(poll_of([1, 3], [[90, 0], [0, 30]]))
  expect short.outcome == :impossible and short.parties.map(party => party.seats) == [3, 1]
  expect short.shortage
    == ShortageResult { districts: ["D1"], seats_to_fill: 3, parties: ["P1"], seats_available: 1 }
  expect short.districts[1].entries[1] == Entry { party: "P1", votes: 30, seats: none, tie: none }

  empty = published(poll_of([1], [[0]]))
  expect empty.outcome == :impossible and empty.explanation.contains("no party qualifies")
}
