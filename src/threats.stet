// How soon one of the computer's shrimp, acting alone, could shove each of the player's.
import ./board { Action, Board, Food }
import ./reach
import ./shrimp { Shrimp, Team, speed }
import ./sponge { BodySize, Chamber }

// `turns` includes the shove's turn.
pub data Threat { rival: Shrimp, turns: Int }

fn can_shove(board: Board, rival: Shrimp, victim: Shrimp) -> Bool {
  place = board.chamber_of(victim)
  Chamber.all.any(to => {
    place.is_beside(to) and board.refusal(:computer, :shove(rival, victim, to)) is none
  })
}

fn swims_and_meals(board: Board, rival: Shrimp) -> List<Action> {
  size = board.size_of(rival)
  near = reach.within(board.sponge, size, board.chamber_of(rival), speed(size))
  actions = near.chambers().map(to => Action.swim(rival, to)) + [Action.eat(rival)]
  actions.filter(action => board.refusal(:computer, action) is none)
}

// All that a rival's own swims and meals can change.
fn progress(board: Board, rival: Shrimp) -> (Chamber, BodySize, List<Food?>) {
  (board.chamber_of(rival), board.size_of(rival), Chamber.all.map(place => board.food_in(place)))
}

// Plays out the rival's choices by the real rules, a turn at a time, for at most `limit` turns.
fn turns_to_shove(start: Board, limit: Size, rival: Shrimp, victim: Shrimp) -> Int? {
  var boards: List<Board> = [start], seen = Set.of([progress(start, rival)])
  for turn in 1..=limit {
    if boards.any(board => can_shove(board, rival, victim)) { return turn }

    var later = List<Board>()
    for board in boards {
      for action in swims_and_meals(board, rival) {
        next = board.after(:computer, action)
        if seen.add(progress(next, rival)) { later.push(next) }
      }
    }

    boards = later
  }

  none
}

// Returns none if no rival could shove the victim within `turns`. A tie goes to the alphabetically
// first rival.
pub fn soonest(board: Board, turns: Size, victim: Shrimp) -> Threat? {
  Team.computer.members()
    .filter_map(rival => Threat { rival, turns: try turns_to_shove(board, turns, rival, victim) })
    .min_by(threat => threat.turns)
}
