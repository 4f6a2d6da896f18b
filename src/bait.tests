import ./board { Board }
import ./fixtures { board_with }
import ./scoring { Worth }

// Chooses in round 4. The chambers in `known` have those worths, and the rest have `others`, which
// is none if they haven't been scouted.
fn target_on(board: Board, known: [(Chamber, Worth)] = [], others: Worth? = none) -> Shrimp? {
  var view = View { board, turns_left: 25, worths: [others; 15] }
  for (chamber, worth) in known { view.worths[Int(chamber)] = worth }
  choose_target(view)
}

test "the bait goes to the shrimp with the most to lose" {
  expect target_on(board_with([(:pip, :a, 1), (:qiu, :c, 1), (:roo, :h, 3)])) == :qiu
}

test "one rich chamber counts for more than two poor ones" {
  board = board_with([(:pip, :g, 3), (:qiu, :d, 3)])
  expect target_on(board, others: 1) == :pip
  expect target_on(board, known: [(:e, 6)], others: 1) == :qiu
}

test "it doesn't land on other food, or beside the computer's own shrimp" {
  var board = board_with([(:pip, :a, 1), (:qiu, :c, 1), (:vex, :c, 1)])
  expect target_on(board) == :pip
  board.put_food(:a, :crumb)
  expect target_on(board) is none
}

test "a shrimp with nothing left to lose gets no free meal" {
  expect target_on(board_with([(:pip, :c, 3)])) is none
}

test "nor does one that would be glad to stay where it is" {
  expect target_on(board_with([(:pip, :h, 2)]), known: [(:h, 7)]) is none
}

test "an unscouted chamber counts as 3 points" {
  board = board_with([(:pip, :h, 2)])
  expect target_on(board, known: [(:h, 3)]) == :pip
  expect target_on(board, known: [(:h, 4)]) is none
}
