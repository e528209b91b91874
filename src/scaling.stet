// The count's second step, which adjusts district and party divisors until both sets of totals fit.
import ./fraction { Fraction }
import ./grid { Grid, Move }
import ./rounding { fit_divisor, half_above, half_below }

// Each cell of the grid is a rounding of its quotient, before and after every method here.
// `divisors` has one for each of the grid's lines.
pub type Scaling { pub grid: Grid, pub readonly divisors: List<Fraction> }

// `totals` has the seats that each line of a new grid has to get, and they have to be placeable.
pub fn fit(take grid: Grid, totals: [Int]) -> Scaling {
  var scaling = Scaling { divisors: List.filled(grid.line_count(), Fraction(1)), grid }
  scaling.alternate(totals)

  // Alternating alone can stall on a tie, or creep along a chain of districts.
  while scaling.party_short_of(totals) is some(line) { scaling.transfer_to(line, totals) }
  scaling
}

pub fn Scaling.quotient(self, district: Int, party: Int) -> Fraction {
  divisor = @divisors[district].times(@divisors[@grid.party_line(party)])
  Fraction(@grid.votes[district][party]).over(divisor)
}

// The factor by which a quotient has to change before rounding allows the move. It's 1 at a tie.
pub fn Scaling.slack(self, move: Move) -> Fraction {
  (quotient, seats) = (@quotient(move.district, move.party), @grid.seats[move.district][move.party])
  if move.is_gain { half_above(seats).over(quotient) } else { quotient.over(half_below(seats)) }
}

// What the line's divisor would be after `press`.
pub fn Scaling.pressed(self, line: Int, factor: Fraction) -> Fraction {
  if @grid.is_district(line) { @divisors[line].times(factor) } else { @divisors[line].over(factor) }
}

// Divides the slack of every move from the line by `factor`, and multiplies that of every move to
// it. The caller has to leave every slack at 1 or more.
pub fn Scaling.press(edit self, line: Int, factor: Fraction) {
  @divisors[line] = @pressed(line, factor).reduced()
}

// Fits the districts and the parties in turn, for as long as that helps. It ends on the districts,
// so their totals are right.
fn Scaling.alternate(edit self, totals: [Int]) {
  var fewest_misplaced = Int.max_value()
  loop {
    for line in 0..@grid.district_count { @fit_line(line, totals[line]) }
    misplaced = @misplaced_seats(totals)
    if misplaced == 0 or misplaced >= fewest_misplaced { return }
    fewest_misplaced = misplaced
    for line in @grid.district_count..totals.size { @fit_line(line, totals[line]) }
  }
}

fn Scaling.fit_line(edit self, line: Int, total: Int) {
  (start, end) = @grid.crossing(line)
  cells = List.filled_by(end - start, at => @grid.cell(line, start + at))
  var weights = List<Fraction>(), seats = List<Int>()
  for at, (district, party) in cells {
    weights.push(Fraction(@grid.votes[district][party]).over(@divisors[start + at]))
    seats.push(@grid.seats[district][party])
  }

  if weights.all(weight => weight.is_zero()) { return }  // a party with no votes that count
  minimums = cells.map(((district, party)) => @grid.minimums[district][party])
  @divisors[line] = fit_divisor(weights, minimums, edit seats, total)
  for at, (district, party) in cells { @grid.seats[district][party] = seats[at] }
}

// How many more seats each line has than it should, given that the districts' totals are right.
fn Scaling.surplus(self, line: Int, totals: [Int]) -> Int {
  if @grid.is_district(line) { return 0 }
  @grid.seats.sum(row => row[line - @grid.district_count]) - totals[line]
}

fn Scaling.misplaced_seats(self, totals: [Int]) -> Int {
  List.filled_by(totals.size, line => max(@surplus(line, totals), 0)).sum()
}

fn Scaling.party_short_of(self, totals: [Int]) -> Size? {
  List.filled_by(totals.size, line => @surplus(line, totals)).find_where(surplus => surplus < 0)
}

// The least product of slacks along any path to a line, and the line before it on that path.
data Route { slack: Fraction, previous: Size?, is_final: Bool = false }

// Moves one seat to the party on line `start` from one that has too many, and leaves every other
// total alone. This is Balinski and Demange's "tie and transfer": Dijkstra's search finds the path
// of least slack, and the divisors are pressed until every move on it is a tie.
fn Scaling.transfer_to(edit self, start: Size, totals: [Int]) {
  var routes = Map<Size, Route>(), line = start
  routes[start] = Route { slack: Fraction(1), previous: none }
  while @surplus(line, totals) <= 0 {
    @extend_routes(edit routes, line)
    line = nearest_open(routes) else panic("placeable totals leave a path to a surplus")
  }

  for reached, route in routes {
    if route.is_final { @press(reached, routes[line].slack.over(route.slack)) }
  }

  var path: List<Int> = [line]
  while routes[line].previous is some(previous) {
    path.push(previous)
    line = previous
  }

  @grid.move_along(path.reversed())
}

fn Scaling.extend_routes(self, edit routes: Map<Size, Route>, from: Size) {
  so_far = routes[from].slack.reduced()
  routes[from] = Route { slack: so_far, previous: routes[from].previous, is_final: true }
  (start, end) = @grid.crossing(from)
  for to in start..end {
    if routes.get(to)?.is_final == true { continue }
    slack = so_far.times(@slack(@grid.move(from, to) else continue))
    if routes.get(to) is some(known) and not slack.is_below(known.slack) { continue }
    routes[to] = Route { slack, previous: from }
  }
}

fn nearest_open(routes: Map<Size, Route>) -> Size? {
  var nearest: Size? = none
  for line, route in routes {
    if route.is_final { continue }
    if nearest is some(best) and not route.slack.is_below(routes[best].slack) { continue }
    nearest = line
  }

  nearest
}
