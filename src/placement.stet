// Whether seats can be placed at all, however unfairly: each party only where it had votes, and no
// district over its size.
import ./grid { Grid }

pub type Placement { grid: Grid, vacancies: List<Int> }

// A new grid's promised seats are placed already, and never move.
pub fn Placement.new(take grid: Grid, district_seats: [Int]) -> Placement {
  vacancies = List.filled_by(
    grid.district_count,
    district => district_seats[district] - grid.seats[district].sum(),
  )
  Placement { grid, vacancies }
}

// Finds room for one more of the party's seats, moving others if it has to. Once that fails for a
// party it always will, whatever else is placed.
pub fn Placement.place(edit self, party: Int) -> Bool {
  moves = @grid.graph_of_moves(_ => true)
  path = moves.shortest_path(@grid.party_line(party), line => @has_vacancy(line)) else return false
  @grid.move_along(path)
  @vacancies[path[path.size - 1]] -= 1
  true
}

fn Placement.has_vacancy(self, line: Int) -> Bool {
  @grid.is_district(line) and @vacancies[line] > 0
}

// Once every seat has been tried, this marks the districts that have a vacancy or could pass a seat
// on to one. The parties with votes in them have no seats elsewhere but promised ones, and still
// can't fill them.
//
// If one of those parties lost a tie, it could have had a winner's seat. The winners then pass
// seats on too, so that the districts are short whoever wins.
pub fn Placement.short_districts(
  self,
  tie_winners: [Int] = [],
  tie_losers: [Int] = [],
) -> List<Bool> {
  moves = @grid.graph_of_moves(_ => true)
  var is_short = moves.ancestors(List.filled_by(@grid.line_count(), line => @has_vacancy(line)))
  if tie_losers.any(party => is_short[@grid.party_line(party)]) {
    for party in tie_winners { is_short[@grid.party_line(party)] = true }
    is_short = moves.ancestors(is_short)
  }

  copy is_short[..@grid.district_count]
}
