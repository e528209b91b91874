// The whole count, from opened votes to an outcome.
import ./entitlement { Entitlement, divide_among_parties }
import ./fraction { Fraction }
import ./law
import ./poll { Poll }
import ./rounding { Award }
import ./scaling
import ./ties

pub data Table {
  awards: List<List<Award>>,  // by district, and then party
  district_divisors: List<Fraction>,
  party_divisors: List<Fraction>,
}

pub type Outcome =
  | awarded(Entitlement, Table)
  | unplaceable(Entitlement, short_districts: List<Bool>)
  | no_party_qualifies

pub fn count(poll: Poll) -> Outcome {
  match divide_among_parties(poll) {
    :placeable(entitlement) => :awarded(entitlement, place_seats(poll, entitlement))
    :unplaceable(entitlement, short) => :unplaceable(entitlement, short)
    :no_party_qualifies => :no_party_qualifies
  }
}

fn place_seats(poll: Poll, entitlement: Entitlement) -> Table {
  totals = poll.district_seats() + entitlement.awards.map(award => award.seats)
  promised = law.promised_seats(poll, entitlement.qualifies)
  var fitted = scaling.fit(law.counted_votes(poll, entitlement.qualifies), totals, promised)
  ties.round_off_divisors(edit fitted)
  ties.settle_ties(edit fitted)
  Table {
    awards: ties.awards(fitted),
    district_divisors: copy fitted.divisors[..poll.votes.size],
    party_divisors: copy fitted.divisors[poll.votes.size..],
  }
}
