// Taking back an order.
part of session

// Goes back to where the player last used a turn, unless that would shrink a shrimp.
fn Session.undo(edit self) -> Text {
  proved require @diner is none

  was = @earlier else return "There's no order to take back."
  if Shrimp.all.first_where(one => @game.board.size_of(one) > was.board.size_of(one)) is some(fed) {
    return "That order can't be taken back: {fed.label} has eaten, and can never shrink."
  }

  @game = was
  @earlier = none
  "Your last order is taken back.\n" + narration.situation(@game)
}

// The game as it was before the player's last turn, if that can be taken back. It can't once a
// shrimp of either team has grown.
spec fn game_to_restore(session: Session) -> Game? {
  was = try session.earlier
  if nobody_grew(was.board, session.game.board) { was } else { none }
}

spec fn nobody_grew(was: Board, now: Board) -> Bool {
  every one: Shrimp { now.size_of(one) == was.size_of(one) }
}
