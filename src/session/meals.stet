// Asking for a meal. It's only eaten if the very next line is a yes.
part of session

fn Session.offer_meal(edit self, shrimp: Shrimp) -> Text {
  board = @game.board
  if board.refusal(:player, :eat(shrimp)) is some(refusal) {
    return narration.explain(board, refusal)
  }

  @diner = shrimp
  meal_warning(board, @game.turns_left, shrimp)
}

// The shrimp that an order asks a meal for, if the rules would let it eat.
spec fn legal_diner(board: Board, order: Order?) -> Shrimp? {
  if order is some(:act(:eat(one))) and is_legal(board, :player, :eat(one)) { one } else { none }
}

// None of the player's shrimp changed size, except one that the reply before had warned about.
spec fn only_the_diner_grew(was: Session, now: Board) -> Bool {
  every one: Shrimp {
    if one.team == :player and now.size_of(one) != was.game.board.size_of(one) { was.diner == one }
  }
}

// The shrimp grew, and to the size that its warning gave.
spec fn was_fed(was: Board, shrimp: Shrimp, now: Board) -> Bool {
  now.size_of(shrimp) == was.size_after_meal(shrimp) and now.size_of(shrimp) > was.size_of(shrimp)
}
