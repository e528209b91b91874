// The whole count, from opened votes to an outcome.
import ./entitlement { Entitlement, divide_among_parties }
import ./fraction { Fraction }
import ./law { Standing }
import ./poll { Poll }
import ./rounding { Award }
import ./scaling
import ./ties

pub data Table {
  awards: List<List<Award>>,  // by district, and then party
  district_divisors: List<Fraction>,
  party_divisors: List<Fraction>,
}

pub type Outcome =
  | awarded(Entitlement, Table)
  | unplaceable(Entitlement, short_districts: List<Bool>)
  | no_party_qualifies

pub fn count(poll: Poll) -> Outcome {
  standing = Standing(poll)
  match divide_among_parties(poll, standing) {
    :placeable(entitlement) => :awarded(entitlement, place_seats(poll, standing, entitlement))
    :unplaceable(entitlement, short) => :unplaceable(entitlement, short)
    :no_party_qualifies => :no_party_qualifies
  }
}

fn place_seats(poll: Poll, standing: Standing, entitlement: Entitlement) -> Table {
  totals = poll.district_seats() + entitlement.awards.map(award => award.seats)
  var fitted = scaling.fit(standing.new_grid(), totals)
  ties.round_off_divisors(edit fitted)
  ties.settle_ties(edit fitted)
  Table {
    awards: ties.awards(fitted),
    district_divisors: copy fitted.divisors[..poll.votes.size],
    party_divisors: copy fitted.divisors[poll.votes.size..],
  }
}
