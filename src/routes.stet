// The fewest swims that take a shrimp to a chamber, while every other shrimp stays still.
import ./board { Board, is_legal, with_shrimp_in }
import ./reach
import ./shrimp { Shrimp, speed }
import ./sponge { Chamber, chamber_count }

// The chambers that a shrimp stops in, one for each turn.
pub type Route = List<Chamber>

// The best route that's known from each chamber, all to the same place.
type Chart = [Route?; chamber_count]

// Whether the rules would allow this swim, once the shrimp had got to `from`.
spec fn is_swim(board: Board, shrimp: Shrimp, from: Chamber, to: Chamber) -> Bool {
  opaque

  is_legal(with_shrimp_in(board, shrimp, from), shrimp.team, :swim(shrimp, to))
}

// Whether each stop is a legal swim from the one before, and the shrimp ends up in `to`.
pub spec fn is_way(
  board: Board,
  shrimp: Shrimp,
  from: Chamber,
  stops: [Chamber],
  to: Chamber,
) -> Bool {
  next = stops.first() else return from == to
  is_swim(board, shrimp, from, next) and is_way(board, shrimp, next, stops[1..], to)
}

// Returns where the shrimp could stop after one swim, if it were in `from`.
fn stops_from(board: Board, shrimp: Shrimp, from: Chamber) -> List<Chamber> {
  claim every to: Chamber { result.has(to) == is_swim(board, shrimp, from, to) }

  size = board.size_of(shrimp)
  near = reach.within(board.sponge, size, from, speed(size))
  prove every to: Chamber {
    is_swim(board, shrimp, from, to)
      == (to != from and near.has(to) and not board.is_guarded_against(shrimp, to))
  }

  Chamber.all.filter(to => to != from and near.has(to) and not board.is_guarded_against(shrimp, to))
}

spec fn follows_chart(route: [Chamber], stops: [Chamber], chart: Chart) -> Bool {
  route.first() is some(stop)
    and stops.has(stop)
    and chart[Int(stop)] is some(rest)
    and rest == route[1..]
}

// Whether a route is at least as good as one swim, followed by `onward`.
spec fn is_no_worse(route: Route?, onward: Route?) -> Bool {
  if onward is some(rest) { route is some(found) and found.size <= rest.size + 1 }
}

// Returns the shortest route that goes to one of `stops`, and then follows the chart. The earlier
// stop wins a tie.
fn best_through(stops: [Chamber], chart: Chart) -> Route? {
  claim if result is some(route) { follows_chart(route, stops, chart) }
  claim every stop in stops { is_no_worse(result, chart[Int(stop)]) }

  var best: Route? = none
  for stop in stops {
    rest = chart[Int(stop)] else continue
    if best is some(found) and found.size <= rest.size + 1 { continue }
    best = [stop] + rest
  }

  best
}

spec fn is_sound(chart: Chart, board: Board, shrimp: Shrimp, to: Chamber) -> Bool {
  every from: Chamber {
    if chart[Int(from)] is some(route) { is_way(board, shrimp, from, route, to) }
  }
}

spec fn has_no_shortcut(
  route: Route?,
  chart: Chart,
  board: Board,
  shrimp: Shrimp,
  from: Chamber,
  to: Chamber,
) -> Bool {
  if from == to { return route is some(stops) and stops.size == 0 }
  every stop: Chamber {
    if is_swim(board, shrimp, from, stop) { is_no_worse(route, chart[Int(stop)]) }
  }
}

spec fn is_settled(chart: Chart, board: Board, shrimp: Shrimp, to: Chamber) -> Bool {
  every from: Chamber {
    has_no_shortcut(chart[Int(from)], chart, board, shrimp, from, to)
  }
}

// Returns the best routes that start with one swim, and then follow the chart.
fn extended(chart: Chart, board: Board, shrimp: Shrimp, to: Chamber) -> Chart {
  claim if is_sound(chart, board, shrimp, to) { is_sound(result, board, shrimp, to) }
  claim if result == chart { is_settled(chart, board, shrimp, to) }

  var next: Chart = [none; chamber_count]
  for at, from in Chamber.all {
    invariant every done: Chamber {
      if Int(done) < at {
        has_no_shortcut(next[Int(done)], chart, board, shrimp, done, to)
      }
    }

    next[at] = if from == to {
      Route()
    } else {
      best_through(stops_from(board, shrimp, from), chart)
    }
  }

  next
}

// Works back from `to`, a swim at a time, until no chamber's route improves.
fn chart_to(board: Board, shrimp: Shrimp, to: Chamber) -> Chart {
  claim is_sound(result, board, shrimp, to) and is_settled(result, board, shrimp, to)

  var chart: Chart = [none; chamber_count]
  loop {
    // Every route is legal all along. None is known to be shortest until the chart stops changing.
    invariant is_sound(chart, board, shrimp, to)

    next = extended(chart, board, shrimp, to)
    if next == chart { return chart }
    chart = next
  }
}

// Of equally short routes, this is the alphabetically first. It's empty if the shrimp is already
// there, and none if no series of swims gets it there.
pub fn shortest(board: Board, shrimp: Shrimp, to: Chamber) -> Route? {
  spec from = board.chamber_of(shrimp)
  claim if result is some(route) { is_way(board, shrimp, from, route, to) }
  claim every other: List<Chamber> {
    if is_way(board, shrimp, from, other, to) { result is some(route) and route.size <= other.size }
  }

  chart = chart_to(board, shrimp, to)
  prove every other: List<Chamber> {
    if is_way(board, shrimp, from, other, to) {
      chart[Int(from)] is some(route) and route.size <= other.size
    }
  } by {
    no_way_is_shorter(chart, board, shrimp, from, other, to)
  }

  chart[Int(board.chamber_of(shrimp))]
}

proof fn no_way_is_shorter(
  chart: Chart,
  board: Board,
  shrimp: Shrimp,
  from: Chamber,
  stops: [Chamber],
  to: Chamber,
) {
  require is_settled(chart, board, shrimp, to)

  claim if is_way(board, shrimp, from, stops, to) {
    chart[Int(from)] is some(route) and route.size <= stops.size
  }

  if stops.first() is some(next) {
    no_way_is_shorter(chart, board, shrimp, next, stops[1..], to)
  }
}
