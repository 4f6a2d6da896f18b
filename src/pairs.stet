// How soon a team could hold a chamber by swimming alone, while the other team stays still.
import ./board { Board }
import ./routes
import ./scoring
import ./shrimp { Shrimp, Team }
import ./sponge { Chamber }

// `turns` is the two shrimp's routes added together. Their names are in alphabetical order.
pub data Pair { first: Shrimp, second: Shrimp, turns: Int }

fn Pair.weight(self, board: Board) -> Int { board.size_of(@first) + board.size_of(@second) }

// Lists the team's pairs that can swim to a chamber, alphabetically.
fn able_to_reach(board: Board, team: Team, chamber: Chamber) -> List<Pair> {
  swimmers =
    team.members().filter_map(one => (one, (try routes.shortest(board, one, chamber)).size))
  var pairs = List<Pair>()
  for at, (first, first_turns) in swimmers {
    for (second, second_turns) in swimmers[at + 1..] {
      pairs.push(Pair { first, second, turns: first_turns + second_turns })
    }
  }

  pairs
}

// Returns the quickest pair that could hold the chamber within `turns`. A tie goes to the heavier
// pair, and then to the alphabetically first.
pub fn quickest(board: Board, turns: Size, team: Team, chamber: Chamber) -> Pair? {
  to_beat = scoring.pair_weight(board, team.rival(), chamber)
  able_to_reach(board, team, chamber)
    .filter(pair => pair.turns <= turns and pair.weight(board) > to_beat)
    .min_by(pair => (pair.turns, -pair.weight(board)))
}
