// Chooses the computer's actions. It's given a View and never the Game, so it can't look at a worth
// that its team hasn't scouted.
import ./atlas { Atlas }
import ./board { Action, Board, is_legal }
import ./game { View, team_to_play }
import ./outlook { Outlook }
import ./shrimp { Shrimp, Team }
import ./sponge { Chamber }

// `depth` is how many actions it looks ahead, counting both teams'.
pub table Level | depth: Size {
  easy          | 1
  normal        | 2
  hard          | 4
}

const beyond_any_rating = 1_000_000

// Passing comes first, so that the computer stays still unless something else is better.
fn legal_actions(atlas: Atlas, board: Board, team: Team) -> List<Action> {
  claim every action in result { is_legal(board, team, action) }

  var actions: List<Action> = [:pass]
  for shrimp in Shrimp.all {
    if shrimp.team != team { continue }
    from = board.chamber_of(shrimp)
    actions.push(:eat(shrimp))
    for stop in Chamber.all {
      if atlas.turns_to_swim(board.size_of(shrimp), from, stop) is not some(0 | 1) { continue }
      actions.push(:swim(shrimp, stop))
      for victim in Shrimp.all {
        if victim.team == team or board.chamber_of(victim) != stop { continue }
        for to in Chamber.all {
          if stop.is_beside(to) { actions.push(:shove(shrimp, victim, to)) }
        }
      }
    }
  }

  actions.filter(action => board.refusal(team, action) is none)
}

// Rates the board that an action leads to, for the team whose turn it is.
fn first_impression(outlook: Outlook, board: Board, turns_left: Size, action: Action) -> Int {
  team = team_to_play(turns_left)
  rating = outlook.rate(board.after(team, action), turns_left - 1)
  if team == outlook.team { rating } else { -rating }
}

// A negamax search with alpha-beta pruning. The team to play is already sure of a rating of `floor`
// elsewhere, and its rival can hold it to `ceiling`.
fn search(
  outlook: Outlook,
  board: Board,
  turns_left: Size,
  depth: Size,
  floor: Int,
  ceiling: Int,
) -> (Action, Int) {
  claim is_legal(board, team_to_play(turns_left), result.0)

  team = team_to_play(turns_left)
  is_last_step = depth == 1 or turns_left == 1
  var actions = legal_actions(outlook.atlas, board, team)

  // Trying the most promising first prunes more, and settles a tie in favor of acting sooner.
  if not is_last_step {
    actions.sort_by_int(action => -first_impression(outlook, board, turns_left, action))
  }

  var best = Action.pass, best_rating = floor
  for action in actions {
    rating = if is_last_step {
      first_impression(outlook, board, turns_left, action)
    } else {
      next = board.after(team, action)
      -search(outlook, next, turns_left - 1, depth - 1, -ceiling, -best_rating).1
    }

    if rating > best_rating {
      best = action
      best_rating = rating
    }

    if best_rating >= ceiling { break }
  }

  (best, best_rating)
}

// Chooses an action for the team whose turn it is.
pub fn choose(view: View, level: Level) -> Action {
  require view.turns_left > 0

  claim is_legal(view.board, team_to_play(view.turns_left), result)

  outlook = Outlook(view, team_to_play(view.turns_left))
  search(outlook, view.board, view.turns_left, level.depth, -beyond_any_rating, beyond_any_rating).0
}
