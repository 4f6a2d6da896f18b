import ../fixtures { board_with }

// The computer has time for any threat.
const early = 31

test "a threat is by eating just when the rival isn't larger yet, and each size has its own line" {
  // VEX is larger than Pip and Sal already, though it has to eat before it can stop beside Qiu.
  var board =
    board_with([(:pip, :g, 1), (:qiu, :g, 3), (:roo, :i, 2), (:sal, :g, 1), (:vex, :h, 2)])
  board.put_food(:h, :feast)
  expect threat_report(board, early) == "No rival acting alone can shove your shrimp in time."

  board.put_food(:h, :crumb)
  board.put_food(:g, :crumb)
  expect threat_report(board, early).lines() == [
    "Pip Sal in G: VEX can shove in 2 turns.",
    "Qiu in G: VEX can shove in 4 turns, by eating.",
    "Roo in I: VEX can shove in 2 turns, by eating.",
  ]
}
