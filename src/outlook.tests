import ./fixtures { board_with }

// Rates a board for the computer, when every chamber is known to be worth 4.
fn rating(board: Board, turns_left: Size) -> Int {
  Outlook(View { board, turns_left, worths: [4; 15] }, :computer).rate(board, turns_left)
}

test "a finished game is rated by its score" {
  expect rating(board_with([(:vex, :a, 1), (:wub, :a, 1), (:pip, :b, 5)]), 0) == 400
  expect rating(board_with([(:pip, :a, 1), (:qiu, :a, 1)]), 0) == -400
}

test "two shrimp are only worth something if they can meet in time" {
  apart = board_with([(:vex, :a, 1), (:wub, :b, 1)])
  expect rating(apart, 2) > 0
  expect rating(apart, 1) == 0
}

test "champions that are shut away from each other are worth less than scouts" {
  champions = board_with([(:vex, :a, 3), (:wub, :c, 3)])
  expect rating(champions, 10) < rating(board_with([(:vex, :a, 1), (:wub, :c, 1)]), 10)
}

test "a pair is safer where a larger rival can't follow" {
  exposed = board_with([(:vex, :a, 2), (:wub, :a, 2), (:pip, :b, 3)])
  sheltered = board_with([(:vex, :c, 2), (:wub, :c, 2), (:pip, :b, 3)])
  expect rating(exposed, 10) < rating(sheltered, 10)
}
