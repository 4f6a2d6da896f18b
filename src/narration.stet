// Puts actions, refusals and the score into words.
import ./board { Action, Board, Refusal }
import ./game { Game, View, round_count }
import ./picture
import ./scoring
import ./shrimp { Shrimp, Team, speed }
import ./sponge { Chamber }
import ./wording { known_worth }

fn with_size(board: Board, shrimp: Shrimp) -> Text {
  "{shrimp.label} (size {board.size_of(shrimp)})"
}

// `board` is as it was before the action.
pub fn describe(board: Board, action: Action) -> Text {
  match action {
    :swim(shrimp, to) =>
      "{shrimp.label} swims from {board.chamber_of(shrimp).letter()} to {to.letter()}."
    :eat(shrimp) => {
      place = board.chamber_of(shrimp).letter()
      "{shrimp.label} eats in {place}, and grows to size {board.size_after_meal(shrimp)}."
    }
    :shove(shrimp, victim, to) => {
      place = board.chamber_of(victim).letter()
      from = board.chamber_of(shrimp).letter()
      approach = if from == place { "" } else { " charges in from {from}, and" }
      "{shrimp.label}{approach} shoves {victim.label} out of {place} and into {to.letter()}!"
    }
    :pass => "pass."
  }
}

pub fn explain(board: Board, refusal: Refusal) -> Text {
  match refusal {
    :not_yours(shrimp) => "{shrimp.label} isn't one of your shrimp."
    :already_there(shrimp) => "{shrimp.label} is already there."
    :no_route(shrimp, to) => "{with_size(board, shrimp)} is too big for every way to {to.letter()}."
    :too_far(shrimp, to) => {
      pace = speed(board.size_of(shrimp)).with_noun("opening")
      "{to.letter()} is too far: {with_size(board, shrimp)} swims {pace} a turn."
    }
    :guarded(shrimp, to) =>
      "{with_size(board, shrimp)} can't stop in {to.letter()}, where a larger rival is."
    :no_food(shrimp) => "There's nothing to eat in {board.chamber_of(shrimp).letter()}."
    :fully_grown(shrimp) => "{shrimp.label} is fully grown."
    :teammate(shrimp) => "{shrimp.label} is on your own team."
    :not_larger(shrimp, victim) =>
      "{with_size(board, shrimp)} is too small to shove {with_size(board, victim)}."
    :does_not_fit(victim, to) => {
      place = board.chamber_of(victim).letter()
      "There's no opening from {place} to {to.letter()} that {with_size(board, victim)} fits."
    }
  }
}

// Lists the chambers that a team holds, with their worths as far as the view knows them.
fn holdings(view: View, team: Team) -> Text {
  held = Chamber.all.filter(chamber => scoring.holds(view.board, team, chamber))
  if held.is_empty() { return "nothing" }

  held.map(chamber => "{chamber.letter()} ({known_worth(view, chamber)})").join(" and ")
}

fn verdict(game: Game) -> Text {
  // The higher total wins, and is given first.
  claim result == match (game.score(:player) - game.score(:computer)).sign() {
    1 => "You win, {game.score(:player)} to {game.score(:computer)}!"
    0 => "It's a draw, at {game.score(:player)} each."
    else => "The computer wins, {game.score(:computer)} to {game.score(:player)}."
  }

  yours = game.score(:player)
  theirs = game.score(:computer)
  if yours > theirs { return "You win, {yours} to {theirs}!" }
  if yours < theirs { return "The computer wins, {theirs} to {yours}." }
  "It's a draw, at {yours} each."
}

// The picture, who holds what, and the round or the result.
pub fn situation(game: Game) -> Text {
  claim if game.is_over() { result.ends_with(verdict(game)) }

  view = game.view(:player)
  status = if game.is_over() {
    "The game is over. {verdict(game)}"
  } else {
    "Round {game.round()} of {round_count}. Your order?"
  }

  """
    {picture.draw(view)}
    You hold {holdings(view, :player)}. The computer holds {holdings(view, :computer)}.
    {status}
    """
}

// Until the game is over, the player is shown nothing of a worth that only the computer has
// scouted.
pub proof fn the_player_cannot_peek(one: Game, other: Game) {
  require one.view(:player) == other.view(:player), not one.is_over()

  claim situation(one) == situation(other)
}
