import ./fixtures { board_with, snake, winding_sponge }
import ./shrimp { Body }

expect shortest(board_with([(:pip, :a, 1)]), :pip, :a) == Route()
expect shortest(board_with([(:pip, :a, 1)]), :pip, :k) is none

test "of equally short routes, the alphabetically first is taken" {
  // Size 1 could stop in B, C, D or H on its way. Size 2 has to go round by the middle row.
  expect shortest(board_with([(:pip, :a, 1)]), :pip, :e) == [Chamber.b, Chamber.e]
  expect shortest(board_with([(:pip, :a, 2)]), :pip, :e) == [Chamber.g, Chamber.i, Chamber.e]
}

test "a route slips past a larger rival, and doesn't stop beside it" {
  board = board_with([(:pip, :a, 2), (:vex, :g, 3)])
  expect shortest(board, :pip, :i) == [Chamber.b, Chamber.h, Chamber.i]
  expect shortest(board, :pip, :g) is none
}

test "a shrimp that swims one opening a turn can't get past a larger rival" {
  expect shortest(board_with([(:pip, :g, 3), (:vex, :h, 4)]), :pip, :i) is none

  // An equal rival or a larger teammate isn't in the way.
  (other, size) = each((Shrimp.vex, 3), (Shrimp.qiu, 4))
  expect shortest(board_with([(:pip, :g, 3), (other, :h, size)]), :pip, :i)
    == [Chamber.h, Chamber.i]
}

test "a shrimp that's beside a larger rival is already there, and can leave" {
  board = board_with([(:pip, :a, 1), (:vex, :a, 2)])
  expect shortest(board, :pip, :a) == Route()
  expect shortest(board, :pip, :b) == [Chamber.b]
}

test "the longest possible route lists all 14 stops" {
  board = Board(winding_sponge(3), [Body { chamber: :a, size: 3 }; 10])
  expect shortest(board, :pip, :o) == copy snake[1..]
}
