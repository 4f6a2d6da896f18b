// A claim can't make a call that edits a game, so this rule about two turns has to be a function.
// The program never calls it.
part of computer

// Takes the computer's turn in two games that look the same to it, whatever worths they hide.
pub fn the_computer_cannot_peek(edit one: Game, edit other: Game, level: Level) -> Bool {
  claim result

  if one.view(:computer) != other.view(:computer) { return true }
  _ = take_turn(edit one, level)
  _ = take_turn(edit other, level)

  // Its bait comes after its action, and so may depend on what that action has scouted.
  if one.view(:computer).worths == other.view(:computer).worths { return one.board == other.board }

  Shrimp.all.all(shrimp => {
    one.board.chamber_of(shrimp) == other.board.chamber_of(shrimp)
      and one.board.size_of(shrimp) == other.board.size_of(shrimp)
  })
}
