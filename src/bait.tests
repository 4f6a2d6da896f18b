import ./board { Board }
import ./fixtures { board_with }

fn target_on(board: Board) -> Shrimp? {
  choose_target(View { board, turns_left: 25, worths: [none; 15] })
}

test "the bait goes to the shrimp with the most to lose" {
  expect target_on(board_with([(:pip, :a, 1), (:qiu, :c, 1), (:roo, :h, 3)])) == :qiu
}

test "one rich chamber counts for more than two poor ones" {
  board = board_with([(:pip, :g, 3), (:qiu, :d, 3)])
  var view = View { board, turns_left: 25, worths: [1; 15] }
  expect choose_target(view) == :pip
  view.worths[4] = 6
  expect choose_target(view) == :qiu
}

test "it doesn't land on other food, or beside the computer's own shrimp" {
  var board = board_with([(:pip, :a, 1), (:qiu, :c, 1), (:vex, :c, 1)])
  expect target_on(board) == :pip
  board.put_food(:a, :crumb)
  expect target_on(board) is none
}

test "a shrimp with nothing left to lose gets no free meal" {
  expect target_on(board_with([(:pip, :c, 3)])) is none
}

test "nor does one that would be glad to stay where it is" {
  var view = View { board: board_with([(:pip, :h, 2)]), turns_left: 25, worths: [none; 15] }
  view.worths[7] = 7
  expect choose_target(view) is none
}

test "an unscouted chamber counts as 3 points" {
  var view = View { board: board_with([(:pip, :h, 2)]), turns_left: 25, worths: [none; 15] }
  view.worths[7] = 3
  expect choose_target(view) == :pip
  view.worths[7] = 4
  expect choose_target(view) is none
}
