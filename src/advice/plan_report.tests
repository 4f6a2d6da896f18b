import ../fixtures { board_with }
import ../scoring

test "the plan gives known worths first, highest first, and otherwise goes by letter" {
  // The player has scouted A, F and H. The worths of B and I would come first if they were known.
  var worths: scoring.Worths = [4; 15]
  worths[Int(Chamber.f)] = each(3, 4)
  worths[Int(Chamber.h)] = 5
  worths[Int(Chamber.b)] = 8
  worths[Int(Chamber.i)] = 9
  board = board_with([(:pip, :a, 3), (:qiu, :f, 3), (:vex, :h, 3), (:uma, :i, 3)])
  expect plan_report(Game(board, worths)).lines()[1..] == [
    "  H 5pt: you can't, computer 1 (UMA VEX)",
    "  A 4pt: you 1 (Pip Qiu), computer can't",
    "  F {worths[Int(Chamber.f)]}pt: you 1 (Pip Qiu), computer can't",
    "  B ?: you 3 (Pip Qiu), computer can't",
    "  G ?: you can't, computer 3 (UMA VEX)",
    "  I ?: you can't, computer 1 (UMA VEX)",
  ]
}

expect plan_report(Game(board_with([]), [4; 15]))
  == "Turns to hold each chamber by swimming alone, if the other team stays still:\n  none"
