import ./fixtures { board_with }

fn last_lines(game: Game) -> Text { situation(game).lines().last_items(2).join("\n") }

test "the computer's chamber is only given a worth at the end, along with the result" {
  (worth, ending) =
    each((3, "You win, 4 to 3!"), (4, "It's a draw, at 4 each."), (5, "The computer wins, 5 to 4."))
  var worths: scoring.Worths = [4; 15]
  worths[Int(Chamber.e)] = worth
  var game = Game(board_with([(:pip, :a, 1), (:qiu, :a, 1), (:vex, :e, 1), (:wub, :e, 1)]), worths)
  expect last_lines(game)
    == "You hold A (4pt). The computer holds E (?).\nRound 1 of 16. Your order?"

  while not game.is_over() { game.play(:pass) }
  expect last_lines(game)
    == "You hold A (4pt). The computer holds E ({worth}pt).\nThe game is over. {ending}"
}

test "a contested chamber is listed for the heavier pair alone, and a tied one for neither" {
  board = board_with([
    (:pip, :a, 2),
    (:qiu, :a, 1),
    (:vex, :a, 1),
    (:wub, :a, 1),
    (:roo, :b, 1),
    (:sal, :b, 1),
    (:xan, :b, 1),
    (:uma, :b, 1),
  ])
  expect last_lines(Game(board, [4; 15])).lines()[0]
    == "You hold A (4pt). The computer holds nothing."
}

test "two chambers are both listed, and add up in the result" {
  board = board_with([(:pip, :a, 1), (:qiu, :a, 1), (:roo, :o, 1)])
  var worths: scoring.Worths = [4; 15]
  worths[Int(Chamber.o)] = 9
  var game = Game(board, worths)
  while not game.is_over() { game.play(:pass) }
  expect last_lines(game)
    == "You hold A (4pt) and O (9pt). The computer holds nothing.\nThe game is over. You win, 13 to 0!"
}

test "actions and refusals name the shrimp, sizes and chambers that matter" {
  board = board_with([(:pip, :g, 3), (:vex, :g, 2), (:wub, :h, 1)])
  expect describe(board, :swim(:pip, :h)) == "Pip swims from G to H."
  expect describe(board, :shove(:pip, :vex, :b)) == "Pip shoves VEX out of G and into B!"
  expect describe(board, :shove(:pip, :wub, :i))
    == "Pip charges in from G, and shoves WUB out of H and into I!"
  expect explain(board, :too_far(:pip, :i)) == "I is too far: Pip (size 3) swims 1 opening a turn."
  expect explain(board, :does_not_fit(:vex, :f))
    == "There's no opening from G to F that VEX (size 2) fits."
}

test "every other refusal says what's wrong" {
  board = board_with([(:pip, :g, 3), (:qiu, :a, 5), (:vex, :h, 4)])
  (refusal, reason) = each(
    (Refusal.already_there(:pip), "Pip is already there."),
    (Refusal.guarded(:pip, :h), "Pip (size 3) can't stop in H, where a larger rival is."),
    (Refusal.fully_grown(:qiu), "Qiu is fully grown."),
    (Refusal.teammate(:qiu), "Qiu is on your own team."),
    (Refusal.not_larger(:pip, :vex), "Pip (size 3) is too small to shove VEX (size 4)."),
  )
  expect explain(board, refusal) == reason
}

test "the picture gives the worths that the player has scouted, and not the computer's" {
  shown = situation(Game(board_with([(:pip, :a, 2), (:vex, :e, 2)]), [4; 15]))
  expect shown.lines()[1]
    == "| A 4pt        | B ?          | C ?          | D ?          | E ?          |"
}
