import ./fixtures { board_with }

test "the count includes the shove's turn, and has to be in time" {
  board = board_with([(:pip, :a, 1), (:vex, :i, 2)])
  expect soonest(board, 2, :pip) == Threat { rival: :vex, turns: 2 }
  expect soonest(board, each(0, 1), :pip) is none
}

test "a tie goes to the alphabetically first rival" {
  board = board_with([(:pip, :g, 1), (:vex, :g, 3), (:uma, :i, 2), (:zed, :h, 2)])
  expect soonest(board, 9, :pip) == Threat { rival: :uma, turns: 1 }
}

test "a shrimp that fits no opening can't be shoved" {
  expect soonest(board_with([(:pip, :c, 3), (:vex, :c, 5)]), 9, :pip) is none
}

test "a meal takes a turn, and is then gone" {
  var board = board_with([(:pip, :g, 2), (:vex, :g, 1)])
  board.put_food(:g, :crumb)
  expect soonest(board, 15, :pip) is none

  // VEX eats, swims to H, eats again and charges back.
  board.put_food(:h, :crumb)
  expect soonest(board, 15, :pip) == Threat { rival: :vex, turns: 4 }
}

test "a meal slows the rival, and closes openings to it" {
  (food, turns) = each((Food.crumb, 2), (Food.feast, 3))
  var board = board_with([(:pip, :g, 1), (:qiu, :b, 1), (:vex, :i, 1)])
  board.put_food(:i, food)
  expect soonest(board, 9, :pip)?.turns == turns
  expect (soonest(board, 9, :qiu) is none) == (food == :feast)
}

test "a larger teammate protects a shrimp, until the rival has eaten or unless it's already there" {
  var board = board_with([(:pip, :g, 1), (:qiu, :g, 3), (:vex, :h, 2)])
  expect soonest(board, 9, :pip) is none

  board.put_food(:h, :crumb)
  expect soonest(board, 9, :pip) == Threat { rival: :vex, turns: 2 }
  expect soonest(board_with([(:pip, :g, 1), (:qiu, :g, 3), (:vex, :g, 2)]), 9, :pip)?.turns == 1
}

test "a rival may leave a meal for later, to get through an opening first" {
  // With B's crumb first, C's would leave VEX too big to come back.
  var board = board_with([(:pip, :b, 2), (:vex, :b, 1)])
  board.put_food(:b, :crumb)
  board.put_food(:c, :crumb)
  expect soonest(board, 9, :pip) == Threat { rival: :vex, turns: 5 }
}
