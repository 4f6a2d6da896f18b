import ./fixtures { board_with }

test "a pair's two routes are added, and the sum has to be in time" {
  board = board_with([(:pip, :a, 2), (:qiu, :g, 1)])
  expect quickest(board, 3, :player, :i) == Pair { first: :pip, second: :qiu, turns: 3 }
  expect quickest(board, 2, :player, :i) is none
}

test "a pair that only ties with the rival pair is passed over for a slower one" {
  board = board_with([(:pip, :g, 1), (:qiu, :g, 1), (:roo, :a, 2), (:vex, :g, 1), (:wub, :g, 1)])
  expect quickest(board, 9, :player, :g) == Pair { first: :pip, second: :roo, turns: 1 }
  expect quickest(board, 9, :computer, :g) is none
}

test "a pair that's already there holds a chamber beside one larger rival, with no turns left" {
  board = board_with([(:pip, :g, 1), (:qiu, :g, 1), (:vex, :g, 5)])
  expect quickest(board, 0, :player, :g) == Pair { first: :pip, second: :qiu, turns: 0 }
}

test "of equally quick pairs the heavier is named, and then the alphabetically first" {
  (size, second) = each((1, Shrimp.vex), (2, Shrimp.zed))
  board = board_with([(:vex, :g, 1), (:wub, :g, 1), (:uma, :g, 1), (:zed, :g, size)])
  expect quickest(board, 9, :computer, :h) == Pair { first: :uma, second, turns: 2 }
}
