// The answer to `plan`.
import ../game { Game, View, turns_for }
import ../pairs { Pair }
import ../sponge { Chamber }
import ../wording { known_worth }

fn pair_or_cannot(pair: Pair?) -> Text {
  pair.map(found => "{found.turns} ({found.first.label} {found.second.label})") else "can't"
}

// Returns none if neither team could hold the chamber in time.
fn plan_line(view: View, chamber: Chamber) -> Text? {
  yours = pairs.quickest(view.board, turns_for(:player, view.turns_left), :player, chamber)
  theirs = pairs.quickest(view.board, turns_for(:computer, view.turns_left), :computer, chamber)
  if yours is none and theirs is none { return none }

  worth = known_worth(view, chamber)
  "{chamber.letter()} {worth}: you {pair_or_cannot(yours)}, computer {pair_or_cannot(theirs)}"
}

// Says how soon each team could hold each chamber.
pub fn plan_report(game: Game) -> Text {
  // A shove or a meal may beat these counts, so they never come without saying what's counted.
  claim result.contains("by swimming alone")

  view = game.view(:player)

  // The sort is stable, so ties go by letter. A chamber that hasn't been scouted comes last.
  richest_first = Chamber.all.sorted_by(chamber => -(view.worths[Int(chamber)] else 0))
  lines = richest_first.filter_map(chamber => plan_line(view, chamber))
  listed = if lines.is_empty() { "none" } else { lines.join("\n  ") }
  "Turns to hold each chamber by swimming alone, if the other team stays still:\n  {listed}"
}

// A worth that the player hasn't scouted makes no difference to the plan, or to its order.
pub proof fn the_plan_cannot_peek(one: Game, other: Game) {
  require one.view(:player) == other.view(:player)

  claim plan_report(one) == plan_report(other)
}
