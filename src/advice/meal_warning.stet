// The warning that comes before a meal, and says what it would cost.
import ../board { Board }
import ../game { turns_for }
import ../reach
import ../routes
import ../shrimp { Shrimp }
import ../sponge { Chamber }
import ../wording { letters }

// Returns the chambers that eating now would put out of a shrimp's reach.
fn cost_of_meal(board: Board, shrimp: Shrimp) -> List<Chamber> {
  grown = board.size_after_meal(shrimp)
  reach.lost_by_growing(board.sponge, board.chamber_of(shrimp), board.size_of(shrimp), grown)
}

spec fn can_reach(board: Board, shrimp: Shrimp, to: Chamber) -> Bool {
  reach.has_route(board.sponge, board.size_of(shrimp), board.chamber_of(shrimp), to)
}

// The cost that's worked out beforehand is just what the real meal takes away.
pub proof fn the_cost_is_exact(board: Board, shrimp: Shrimp, to: Chamber) {
  claim if cost_of_meal(board, shrimp) returns cost
      and board.after(shrimp.team, :eat(shrimp)) returns fed {
    cost.has(to) == (can_reach(board, shrimp, to) and not can_reach(fed, shrimp, to))
  }
}

// Returns those of `kept` that a shrimp has no route to in time, once its meal has used a turn.
fn missed_after_meal(
  board: Board,
  turns_left: Size,
  shrimp: Shrimp,
  kept: [Chamber],
) -> List<Chamber> {
  fed = board.after(shrimp.team, :eat(shrimp))
  turns = turns_for(shrimp.team, turns_left) - 1
  kept.filter(to => not (routes.shortest(fed, shrimp, to) is some(stops) and stops.size <= turns))
}

pub fn meal_warning(board: Board, turns_left: Size, shrimp: Shrimp) -> Text {
  // It gives this shrimp's size after the meal, and the whole of this meal's cost.
  claim {
    growth = "from size {board.size_of(shrimp)} to {board.size_after_meal(shrimp)}"
    cost = "\n  Put out of reach: {letters(cost_of_meal(board, shrimp))}\n"
    result.starts_with("{shrimp.label} would grow {growth}, and can never shrink.{cost}")
  }

  from = board.chamber_of(shrimp)
  grown = board.size_after_meal(shrimp)
  kept = reach.region(board.sponge, grown, from).chambers()
  var outcome = if kept == [from] {
    "{shrimp.label} would be shut in {from.letter()} for the rest of the game."
  } else {
    "Still in reach: {letters(kept)}"
  }

  missed = missed_after_meal(board, turns_left, shrimp, kept)
  if not missed.is_empty() {
    outcome += "\n  Of those, blocked by rivals or too far for the turns left: {letters(missed)}"
  }

  """
    {shrimp.label} would grow from size {board.size_of(shrimp)} to {grown}, and can never shrink.
      Put out of reach: {letters(cost_of_meal(board, shrimp))}
      {outcome}
    Eat? (yes or no)
    """
}
