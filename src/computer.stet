// The computer's turn: the action that opponent chooses, and then any feast that bait places.
part proofs/computer

import ./bait
import ./board { Board, everybody_fitted, nobody_shrank }
import ./game { Game, View, with_feast }
import ./narration
import ./opponent { Level }
import ./shrimp { Shrimp }
import ./threats

// Returns a line for each thing that the computer did.
pub fn take_turn(edit game: Game, level: Level) -> Text {
  require game.to_play() == :computer

  // The board changes by the action that it chose from its own view at this level, and then in
  // rounds 4, 8 and 12 by one feast, which it also placed from its own view.
  spec seen = (old game).view(:computer)
  spec played = seen.board.after(:computer, opponent.choose(seen, level))
  claim {
    target = bait.choose_target(View { ..game.view(:computer), board: played })
    game.board
      == if game.round() is 4 | 8 | 12 and target is some(one) {
        with_feast(played, played.chamber_of(one))
      } else {
        played
      }
  }

  claim game.turns_left == old game.turns_left - 1
  claim only_the_exposed_moved(old game.board, game.board)
  claim is_fair_answer(old game.board, game.board) and nobody_shrank(old game.board, game.board)

  action = opponent.choose(game.view(:computer), level)
  var news = "Computer: {narration.describe(game.board, action)}\n"
  game.play(action) catch _ { panic("the computer chose an illegal action") }

  // This step and the last keep the claim's proof quick.
  prove game.board == played
  spec seen_next = game.view(:computer)

  if game.is_time_for_bait() and bait.choose_target(game.view(:computer)) is some(target) {
    chamber = game.board.chamber_of(target)

    // allow(slow-guard): The check looks at ten shrimp, three times in a game.
    game.drop_bait(chamber)
    news += "The computer drops a feast in {chamber.letter()}, right under {target.label}'s nose.\n"
  }

  // Bait reveals nothing new.
  prove View { ..game.view(:computer), board: played } == seen_next
  news
}

// The computer fed none of the player's shrimp, and moved one only by a larger shrimp of its own.
pub spec fn is_fair_answer(was: Board, now: Board) -> Bool {
  everybody_fitted(was, now) and every one: Shrimp {
    from = was.chamber_of(one)
    if one.team == :player {
      now.size_of(one) == was.size_of(one)
        and (now.chamber_of(one) == from or any rival: Shrimp {
          rival.team == :computer
            and now.chamber_of(rival) == from
            and now.size_of(rival) > now.size_of(one)
        })
    }
  }
}

// `threats` gives an exposed shrimp 1 turn, so the player could have known of each of these shoves.
pub spec fn only_the_exposed_moved(was: Board, now: Board) -> Bool {
  every one: Shrimp {
    if one.team == :player and now.chamber_of(one) != was.chamber_of(one) {
      threats.is_exposed(was, one)
    }
  }
}
