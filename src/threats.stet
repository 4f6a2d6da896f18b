// How soon one of the computer's shrimp, acting alone, could shove each of the player's.
import ./board { Action, Board, Food, is_legal }
import ./reach
import ./shrimp { Shrimp, Team, speed }
import ./sponge { BodySize, Chamber }

// `turns` includes the shove's turn.
pub data Threat { rival: Shrimp, turns: Int }

// Whether the rules would let the computer shove this shrimp, if it were its turn.
pub spec fn is_exposed(board: Board, victim: Shrimp) -> Bool {
  any rival: Shrimp { is_exposed_to(board, rival, victim) }
}

spec fn is_exposed_to(board: Board, rival: Shrimp, victim: Shrimp) -> Bool {
  any to: Chamber { is_legal(board, :computer, :shove(rival, victim, to)) }
}

fn can_shove(board: Board, rival: Shrimp, victim: Shrimp) -> Bool {
  claim result == is_exposed_to(board, rival, victim)

  Chamber.all.any(to => board.refusal(:computer, :shove(rival, victim, to)) is none)
}

fn swims_and_meals(board: Board, rival: Shrimp) -> List<Action> {
  size = board.size_of(rival)
  near = reach.within(board.sponge, size, board.chamber_of(rival), speed(size))
  actions = near.chambers().map(to => Action.swim(rival, to)) + [Action.eat(rival)]
  actions.filter(action => board.refusal(:computer, action) is none)
}

// All that a rival's own swims and meals can change.
fn progress(board: Board, rival: Shrimp) -> (Chamber, BodySize, List<Food?>) {
  (board.chamber_of(rival), board.size_of(rival), Chamber.all.map(place => board.food_in(place)))
}

// Plays out the rival's choices by the real rules, a turn at a time, for at most `limit` turns.
fn turns_to_shove(start: Board, limit: Size, rival: Shrimp, victim: Shrimp) -> Int? {
  claim (result == 1) == (limit > 0 and is_exposed_to(start, rival, victim))
  claim if result is some(turns) { 1 <= turns <= limit }

  var boards: List<Board> = [start], seen = Set.of([progress(start, rival)])
  for spent in 0..limit {
    invariant if spent == 0 { boards == [start] } else { not is_exposed_to(start, rival, victim) }

    if boards.any(board => can_shove(board, rival, victim)) { return spent + 1 }

    var later = List<Board>()
    for board in boards {
      for action in swims_and_meals(board, rival) {
        next = board.after(:computer, action)
        if seen.add(progress(next, rival)) { later.push(next) }
      }
    }

    boards = later
  }

  none
}

// Returns none if no rival could shove the victim within `turns`. A tie goes to the alphabetically
// first rival.
pub fn soonest(board: Board, turns: Size, victim: Shrimp) -> Threat? {
  claim (result is some(threat) and threat.turns == 1) == (turns > 0 and is_exposed(board, victim))
  claim if result is some(threat) and threat.turns == 1 {
    is_exposed_to(board, threat.rival, victim)
  }

  rivals = Team.computer.members()
  var found = List<Threat>()
  for at, rival in rivals {
    invariant every tried in rivals[..at] {
      if turns > 0 and is_exposed_to(board, tried, victim) {
        found.has(Threat { rival: tried, turns: 1 })
      }
    }

    if turns_to_shove(board, turns, rival, victim) is some(needed) {
      found.push(Threat { rival, turns: needed })
    }
  }

  prove every threat in found { threat.turns >= 1 }
  prove if turns > 0 and is_exposed(board, victim) { found.any(threat => threat.turns == 1) }
  found.min_by(threat => threat.turns)
}
