// The count's first step, which divides all of the seats among the parties that qualify.
import ./fraction { Fraction }
import ./law { Standing }
import ./placement { Placement }
import ./poll { Poll }
import ./rounding { Award, Tie, award, fit_divisor }

// A party that doesn't qualify has an award of no seats.
pub data Entitlement { qualifies: List<Bool>, divisor: Fraction, awards: List<Award> }

pub type Division =
  | placeable(Entitlement)
  | unplaceable(Entitlement, short_districts: List<Bool>)
  | no_party_qualifies

pub fn divide_among_parties(poll: Poll, standing: Standing) -> Division {
  (totals, qualifies) = (standing.support, standing.qualifies)
  if not qualifies.has(true) { return :no_party_qualifies }

  weights =
    List.filled_by(totals.size, party => Fraction(if qualifies[party] { totals[party] } else { 0 }))
  minimums = List.filled_by(totals.size, party => standing.minimums.sum(row => row[party]))
  var seats = copy minimums
  divisor = fit_divisor(weights, minimums, edit seats, poll.district_seats().sum())
  var awards = List.filled_by(
    seats.size,
    party => award(weights[party].over(divisor), seats[party], minimums[party]),
  )

  var placement = Placement(standing.new_grid(), poll.district_seats())
  place_and_settle_ties(edit awards, minimums, edit placement)
  short = placement.short_districts(parties_that(:won, awards), parties_that(:lost, awards))
  entitlement = Entitlement { qualifies, divisor, awards }
  if short.has(true) { :unplaceable(entitlement, short) } else { :placeable(entitlement) }
}

fn parties_that(tie: Tie, awards: [Award]) -> List<Int> {
  List.filled_by(awards.size, party => party).filter(party => awards[party].tie == tie)
}

// Tied seats go to the parties that are listed first, but pass over one that has no room for
// another. Otherwise a tie could make a table impossible where one exists.
fn place_and_settle_ties(edit awards: [Award], minimums: [Int], edit placement: Placement) {
  var tied_seats = 0
  for party, edit each_award in awards {
    if each_award.tie is some(:won) {
      each_award = Award { seats: each_award.seats - 1, tie: :lost }
      tied_seats += 1
    }

    for _ in minimums[party]..each_award.seats { _ = placement.place(party) }
  }

  // The second pass hands out what nobody had room for, so that the awards still add up.
  for needs_room in [true, false] {
    for party, edit each_award in awards {
      if tied_seats == 0 or each_award.tie is not some(:lost) { continue }
      if needs_room and not placement.place(party) { continue }
      each_award = Award { seats: each_award.seats + 1, tie: :won }
      tied_seats -= 1
    }
  }
}
