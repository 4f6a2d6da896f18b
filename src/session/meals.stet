// Asking for a meal. It's only eaten if the very next line is a yes.
part of session

fn Session.offer_meal(edit self, shrimp: Shrimp) -> Text {
  board = @game.board
  if board.refusal(:player, :eat(shrimp)) is some(refusal) {
    return narration.explain(board, refusal)
  }

  @diner = shrimp
  meal_warning(board, @game.turns_left, shrimp)
}
