import ./samples { poll_of }

fn divide(poll: Poll) -> Division { divide_among_parties(poll, Standing(poll)) }

fn awards(poll: Poll) -> List<Award> {
  :placeable(entitlement) = divide(poll) else panic("it should be placeable")
  entitlement.awards
}

fn seats(poll: Poll) -> List<Int> { awards(poll).map(it => it.seats) }

test "seats follow the overall vote" {
  expect seats(poll_of([4, 3], [[50, 4, 20], [3, 20, 3]])) == [3, 2, 2]
}

test "a party qualifies at exactly the threshold, and not a vote below it" {
  expect seats(poll_of([100], [[9_500, 500]], 5)) == [95, 5]
  expect seats(poll_of([100], [[9_501, 499]], 5)) == [100, 0]
}

test "no party qualifies without votes, or if all are below the threshold" {
  expect divide(poll_of([1], [[0, 0]])) is :no_party_qualifies
  expect divide(poll_of([1], [[1, 1]], 50.01)) is :no_party_qualifies
}

test "a tied seat goes to the party listed first, unless it has no room" {
  expect awards(poll_of([3], [[6, 6]]))
    == [Award { seats: 2, tie: :won }, Award { seats: 1, tie: :lost }]
  expect awards(poll_of([1, 2], [[6, 0], [0, 6]]))
    == [Award { seats: 1, tie: :lost }, Award { seats: 2, tie: :won }]
}

test "a district can't be filled by parties that had no votes there" {
  :unplaceable(entitlement, short) =
    divide(poll_of([1, 3], [[90, 0], [0, 30]])) else panic("it should be unplaceable")
  expect entitlement.awards.map(it => it.seats) == [3, 1] and short == [false, true]
}

// The first party has a seat too many for its district, and the others tie for the last seat. Each
// of their districts is short only if its own party loses that tie.
test "a shortage stays one whoever wins a tie" {
  :unplaceable(entitlement, short) = divide(poll_of([1, 1, 1], [[4, 0, 0], [0, 1, 0], [0, 0, 1]]))
    else panic("it should be unplaceable")
  expect entitlement.awards.map(it => it.seats) == [2, 1, 0] and short == [false, true, true]
}
