// The fewest swims that take a shrimp to a chamber, while every other shrimp stays still.
import ./board { Board }
import ./reach
import ./shrimp { Shrimp, speed }
import ./sponge { Chamber, chamber_count }

// The chambers that a shrimp stops in, one for each turn.
pub type Route = List<Chamber>

// The best route that's known from each chamber, all to the same place.
type Chart = [Route?; chamber_count]

// Returns where the shrimp could stop after one swim, if it were in `from`.
fn stops_from(board: Board, shrimp: Shrimp, from: Chamber) -> List<Chamber> {
  size = board.size_of(shrimp)
  near = reach.within(board.sponge, size, from, speed(size))
  Chamber.all.filter(to => to != from and near.has(to) and not board.is_guarded_against(shrimp, to))
}

// Returns the shortest route that goes to one of `stops`, and then follows the chart. The earlier
// stop wins a tie.
fn best_through(stops: [Chamber], chart: Chart) -> Route? {
  var best: Route? = none
  for stop in stops {
    rest = chart[Int(stop)] else continue
    if best is some(found) and found.size <= rest.size + 1 { continue }
    best = [stop] + rest
  }

  best
}

// Works back from `to`, a swim at a time, until no chamber's route improves.
fn chart_to(board: Board, shrimp: Shrimp, to: Chamber) -> Chart {
  stops = Chamber.all.map(from => stops_from(board, shrimp, from))
  var chart: Chart = [none; chamber_count]
  loop {
    var next: Chart = [none; chamber_count]
    for at, from in Chamber.all {
      next[at] = if from == to { Route() } else { best_through(stops[at], chart) }
    }

    if next == chart { return chart }
    chart = next
  }
}

// Of equally short routes, this is the alphabetically first. It's empty if the shrimp is already
// there, and none if no series of swims gets it there.
pub fn shortest(board: Board, shrimp: Shrimp, to: Chamber) -> Route? {
  chart_to(board, shrimp, to)[Int(board.chamber_of(shrimp))]
}
