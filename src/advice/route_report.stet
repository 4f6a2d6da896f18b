// The answer to `route`.
import ../board { Board }
import ../game { turns_for }
import ../narration
import ../reach
import ../routes
import ../shrimp { Shrimp }
import ../sponge { Chamber }
import ../wording { letters }

// Gives a shrimp's shortest route to a chamber, or the reason that it has none.
pub fn route_report(board: Board, turns_left: Size, shrimp: Shrimp, to: Chamber) -> Text {
  // The route that's proved legal and shortest is the one that's shown, with its length.
  claim if routes.shortest(board, shrimp, to) is some(found) and not found.is_empty() {
    heading = "{shrimp.label} gets to {to.letter()} in {found.size.with_noun("turn")}"
    result.starts_with("{heading}: {letters(found)}.")
  }

  stops = routes.shortest(board, shrimp, to) else {
    fits = reach.region(board.sponge, board.size_of(shrimp), board.chamber_of(shrimp)).has(to)
    if not fits { return narration.explain(board, :no_route(shrimp, to)) }
    return "Larger rivals block {shrimp.label}'s way to {to.letter()}."
  }

  if stops.is_empty() { return narration.explain(board, :already_there(shrimp)) }
  turns = stops.size.with_noun("turn")
  late = if stops.size > turns_for(shrimp.team, turns_left) { " That's too late." } else { "" }
  "{shrimp.label} gets to {to.letter()} in {turns}: {letters(stops)}.{late}"
}
