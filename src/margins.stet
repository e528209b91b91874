// Moves a fitted table's quotients away from the halves, so that a calculator can tell which side
// each is on. It has to move all the divisors at once. Along a chain of districts, one that's moved
// alone finds only a fraction of the room that the one before it left.
import graph { Components, Network }
import ./fraction { Fraction }
import ./scaling { Scaling }

// A move from one group of lines to another, and by how much its slack exceeds 1.
data Gap { from: Size, to: Size, size: Fraction }

// Presses each group of lines as one, and returns a slack that every move between groups then
// exceeds. That's 1.0001, or else its margin over 1 is a tenth or more of the best that's possible.
// Lines that are joined by true ties have to be in one group.
pub fn spread(edit scaling: Scaling, groups: Components) -> Fraction {
  var gaps = gaps_between(scaling, groups), step = Fraction(1, 5_000)
  loop {
    // No group takes as many steps as there are groups, so a wider gap can't be closed.
    reach = step.times(Fraction(groups.count))
    gaps.retain(gap => gap.size.is_below(reach))
    if steps_to_open(gaps, groups.count, step) is some(steps) {
      for line, group in groups.labels {
        scaling.press(line, Fraction(1).plus(step.times(Fraction(steps[group]))))
      }

      // A step counts for a little less in a group that has taken many, but always for over half.
      return Fraction(1).plus(step.over(Fraction(2)))
    }

    step = step.over(Fraction(2))
  }
}

fn gaps_between(scaling: Scaling, groups: Components) -> List<Gap> {
  var gaps = List<Gap>()
  for line, from in groups.labels {
    (start, end) = scaling.grid.crossing(line)
    for other in start..end {
      if groups.labels[other] == from { continue }
      slack = scaling.slack(scaling.grid.move(line, other) else continue)
      gaps.push(Gap { from, to: groups.labels[other], size: slack.minus(Fraction(1)) })
    }
  }

  gaps
}

// How many steps to press each group by, so that every gap is at least a step wide. Returns none if
// the gaps around some cycle don't have that many steps between them.
fn steps_to_open(gaps: [Gap], group_count: Size, step: Fraction) -> List<Int>? {
  network = Network.from_edges(group_count, gaps.map(gap => (gap.from, gap.to)))
    else panic("a gap joins two groups")
  spare_steps =
    gaps.map(gap => i32((gap.size.over(step).whole_part() else panic("a gap is in reach")) - 1))
  starts = List.filled_by(group_count, group => group)
  paths = network.bellman_ford(starts, spare_steps) catch _ { return none }
  starts.map(group => -(paths.cost(group) else panic("every group is a start")))
}
