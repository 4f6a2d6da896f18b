// The computer's other weapon: a feast, dropped where eating it would cost the player most.
import ./board { Food }
import ./game { View, may_bait }
import ./reach
import ./shrimp { Shrimp }
import ./sponge { Chamber }

// Whether a feast would cut the shrimp off from a chamber that seems at least as rich as its own.
spec fn would_lose_as_much(view: View, shrimp: Shrimp) -> Bool {
  size = view.board.size_of(shrimp)
  from = view.board.chamber_of(shrimp)
  any to: Chamber {
    reach.has_route(view.board.sponge, size, from, to)
      and not reach.has_route(view.board.sponge, min(size + 2, 5), from, to)
      and (view.worths[Int(to)] else 3) >= (view.worths[Int(from)] else 3)
  }
}

spec fn is_fair_target(view: View, shrimp: Shrimp) -> Bool {
  may_bait(view.board, view.board.chamber_of(shrimp)) and would_lose_as_much(view, shrimp)
}

// Returns the points, as far as the computer knows them, that a feast would put out of reach.
fn cost_of_feast(view: View, shrimp: Shrimp) -> Int {
  claim (result > 0) == would_lose_as_much(view, shrimp)

  size = view.board.size_of(shrimp)
  from = view.board.chamber_of(shrimp)
  worths = view.guessed_worths()
  lost = reach.lost_by_growing(view.board.sponge, from, size, Food.feast.grows(size))

  // A shrimp that's already somewhere richer than all of them would just be getting a gift.
  if lost.all(chamber => worths[Int(chamber)] < worths[Int(from)]) { return 0 }
  lost.sum(chamber => worths[Int(chamber)])
}

// Returns the shrimp to drop a feast beside, or none if it wouldn't cost any of them anything.
pub fn choose_target(view: View) -> Shrimp? {
  claim if result is some(one) { is_fair_target(view, one) }
  claim if result is none {
    every one: Shrimp { not is_fair_target(view, one) }
  }

  targets = Shrimp.all.filter(one => {
    may_bait(view.board, view.board.chamber_of(one)) and cost_of_feast(view, one) > 0
  })

  targets.max_by(one => cost_of_feast(view, one))
}
