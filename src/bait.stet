// The computer's other weapon: a feast, dropped where eating it would cost the player most.
import ./board { Food }
import ./game { View, may_bait }
import ./reach
import ./shrimp { Shrimp }

// Returns the points, as far as the computer knows them, that a feast would put out of reach.
fn cost_of_feast(view: View, shrimp: Shrimp) -> Int {
  size = view.board.size_of(shrimp)
  from = view.board.chamber_of(shrimp)
  worths = view.guessed_worths()
  lost = reach.lost_by_growing(view.board.sponge, from, size, Food.feast.grows(size))

  // A shrimp that's already somewhere richer than all of them would just be getting a gift.
  if lost.all(chamber => worths[Int(chamber)] < worths[Int(from)]) { return 0 }
  lost.sum(chamber => worths[Int(chamber)])
}

// Returns the shrimp to drop a feast beside, or none if it wouldn't cost any of them anything.
pub fn choose_target(view: View) -> Shrimp? {
  targets = Shrimp.all.filter(one => {
    may_bait(view.board, view.board.chamber_of(one)) and cost_of_feast(view, one) > 0
  })

  targets.max_by(one => cost_of_feast(view, one))
}
