// What the office fixes about an election when it calls it. Only the closing time can move.
import json { Json }
import unicode
import server/store

pub const max_districts = 300
pub const max_parties = 100
pub const max_seats = 3_000

pub type Seats = Int where 1 <= it <= max_seats
pub type Hundredths = Decimal(2)
pub type Percent = Hundredths where 0 <= it <= 100

pub type Name = Text
  where is_name(it), "must be 1 to 200 bytes, with no control characters or spaces around it"

fn is_name(text: Str) -> Bool {
  1 <= text.size <= 200
    and unicode.trim(text) == text
    and not text.chars.any(c => c.is_unsafe_to_print())
}

pub data District is Json { name: Name, seats: Seats }

pub type Districts = List<District>
  where is_assembly(it), "must be 1 to 300 districts with distinct names, and 3,000 seats at most"

pub type Parties = List<Name>
  where 1 <= it.size <= max_parties and are_distinct(it), "must be 1 to 100 distinct names"

fn is_assembly(districts: [District]) -> Bool {
  1 <= districts.size <= max_districts
    and districts.sum(district => district.seats) <= max_seats
    and are_distinct(districts.map(district => district.name))
}

fn are_distinct(names: [Name]) -> Bool {
  Set.of(names.map(name => unicode.name_key(name))).size == names.size
}

// Everything else refers to a district or a party by its position in these lists, whose order also
// settles ties.
pub data Election {
  name: Name,
  closes_at: Moment,
  extended_from: Moment? = none,  // The closing time that it was called with, if that has moved.
  extensions: Size = 0,  // How often it has moved, leaving out any moves before this was stored.
  threshold_percent: Percent,
  district_threshold_percent: Percent? = none,
  vote_per_seat: Bool = false,
  leader_gets_seat: Bool = false,
  districts: Districts,
  parties: Parties,
}

// An optional term is shown only if it's in use, and `extended_from` only after an extension.
pub Election is Json {
  omits_defaults = true
  skip extensions
}

pub Election is store.Row

pub fn Election.has_optional_terms(self) -> Bool {
  @district_threshold_percent is not none or @vote_per_seat or @leader_gets_seat
}
