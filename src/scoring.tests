import ./fixtures { board_with }

const worths: Worths = [1, 2, 3, 4, 5, 6, 7, 8, 9, 1, 2, 3, 4, 5, 6]

fn scores(board: Board) -> (Int, Int) {
  (score(board, worths, :player), score(board, worths, :computer))
}

test "a lone champion scores nothing, and doesn't stop a pair from scoring" {
  expect scores(board_with([(:pip, :h, 5)])) == (0, 0)
  expect scores(board_with([(:pip, :h, 5), (:vex, :h, 1), (:wub, :h, 1)])) == (0, 8)
}

test "the heavier of two pairs scores" {
  expect scores(board_with([(:pip, :h, 3), (:qiu, :h, 3), (:vex, :h, 4), (:wub, :h, 1)])) == (8, 0)
}

test "pairs that weigh the same score nothing, even if one has a third shrimp" {
  tied = board_with([(:pip, :h, 1), (:qiu, :h, 2), (:roo, :h, 2), (:vex, :h, 3), (:wub, :h, 1)])
  expect scores(tied) == (0, 0)
}

test "each chamber counts once, however many pairs are in it" {
  expect scores(board_with([(:pip, :b, 1), (:qiu, :b, 1), (:roo, :c, 1), (:sal, :c, 1)])) == (5, 0)
  expect scores(board_with([(:pip, :b, 1), (:qiu, :b, 1), (:roo, :b, 1), (:sal, :b, 1)])) == (2, 0)
}
