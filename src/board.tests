import ./fixtures { board_with }

test "a larger shrimp swims less far" {
  var board = board_with([(:pip, :g, 1), (:qiu, :g, 2), (:roo, :g, 3)])
  expect board.play(:player, :swim(:qiu, :j)) fails :too_far(:qiu, :j)
  expect board.play(:player, :swim(:roo, :i)) fails :too_far(:roo, :i)
  expect board.play(:player, :swim(:pip, :e)) fails :too_far(:pip, :e)

  board.play(:player, :swim(:pip, :j))
  board.play(:player, :swim(:qiu, :i))
  board.play(:player, :swim(:roo, :h))
  expect board == board_with([(:pip, :j, 1), (:qiu, :i, 2), (:roo, :h, 3)])
}

test "a meal can close the door that the shrimp came in by" {
  var board = board_with([(:pip, :b, 2)])
  board.put_food(:c, :crumb)
  board.play(:player, :swim(:pip, :c))
  board.play(:player, :eat(:pip))
  expect board.size_of(:pip) == 3
  expect board.play(:player, :swim(:pip, :b)) fails :no_route(:pip, :b)
  expect board.play(:player, :swim(:pip, :c)) fails :already_there(:pip)
  expect board.play(:player, :eat(:pip)) fails :no_food(:pip)
}

test "a feast adds two sizes, up to the largest" {
  var board = board_with([(:pip, :a, 2)])
  for expected in [4, 5] {
    board.put_food(:a, :feast)
    board.play(:player, :eat(:pip))
    expect board.size_of(:pip) == expected
  }

  board.put_food(:a, :crumb)
  expect board.play(:player, :eat(:pip)) fails :fully_grown(:pip)
}

test "a shrimp slips past a larger rival, but only stops beside an equal or smaller one" {
  var board = board_with([(:pip, :a, 1), (:qiu, :a, 2), (:vex, :b, 2), (:roo, :c, 3)])
  expect board.play(:player, :swim(:pip, :b)) fails :guarded(:pip, :b)
  board.play(:player, :swim(:pip, :c))
  board.play(:player, :swim(:qiu, :b))
}

test "a shove needs a smaller rival, and an opening that it fits" {
  var board = board_with([(:pip, :g, 3), (:qiu, :g, 2), (:vex, :g, 2), (:wub, :h, 1)])
  expect board.play(:player, :shove(:pip, :qiu, :h)) fails :teammate(:qiu)
  expect board.play(:player, :shove(:qiu, :vex, :h)) fails :not_larger(:qiu, :vex)
  expect board.play(:player, :shove(:pip, :vex, :g)) fails :already_there(:vex)
  for to in [Chamber.f, Chamber.l, Chamber.i] {
    expect board.refusal(:player, :shove(:pip, :vex, to)) == :does_not_fit(:vex, to)
  }

  board.play(:player, :shove(:pip, :vex, :b))
  expect board == board_with([(:pip, :g, 3), (:qiu, :g, 2), (:vex, :b, 2), (:wub, :h, 1)])
}

test "a shrimp can charge a rival wherever it could swim" {
  var board = board_with([
    (:pip, :g, 3),
    (:qiu, :g, 2),
    (:vex, :b, 1),
    (:wub, :h, 1),
    (:xan, :h, 3),
    (:uma, :i, 1),
  ])
  expect board.play(:player, :shove(:pip, :vex, :a)) fails :no_route(:pip, :b)
  expect board.play(:player, :shove(:pip, :uma, :j)) fails :too_far(:pip, :i)
  expect board.play(:player, :shove(:qiu, :wub, :i)) fails :guarded(:qiu, :h)

  board.play(:player, :shove(:pip, :wub, :i))
  expect (board.chamber_of(:pip), board.chamber_of(:wub)) == (:h, :i)
}

test "neither team can give orders to the other's shrimp" {
  var board = board_with([(:pip, :a, 1), (:vex, :a, 2)])
  expect board.play(:player, :swim(:vex, :b)) fails :not_yours(:vex)
  expect board.play(:player, :shove(:vex, :pip, :b)) fails :not_yours(:vex)
  expect board.play(:computer, :eat(:pip)) fails :not_yours(:pip)
}
