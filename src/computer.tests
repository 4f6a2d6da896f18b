import ./fixtures { board_with }
import ./scoring { Worths }
import ./sponge { Chamber }

test "bait drops in rounds 4, 8 and 12, and in no others, though there's always a target" {
  // The computer's shrimp are walled in, and these five would each lose something by a feast.
  board = board_with([(:pip, :a, 1), (:qiu, :b, 1), (:roo, :c, 1), (:sal, :d, 1), (:tam, :e, 1)])
  var game = Game(board, [3; 15]), baited_rounds = List<Int>()
  for round in 1..=16 {
    if take_turn(edit game, :easy).contains("drops a feast") { baited_rounds.push(round) }
    expect Chamber.all.count(chamber => game.board.food_in(chamber) == :feast) == baited_rounds.size
    expect bait.choose_target(game.view(:computer)) is not none
    game.play(:pass)
  }

  expect baited_rounds == [4, 8, 12]
}

// It's the computer's turn in round 4. Its shrimp are walled into the bottom row, apart from two
// that are shut into D and E, so only the player can scout the rest.
fn beyond_the_computers_sight(worths: Worths) -> Game {
  board = board_with([(:pip, :a, 2), (:qiu, :g, 2), (:vex, :d, 4), (:wub, :e, 4)])
  var game = Game(board, worths)
  for _ in 0..6 { game.play(:pass) }
  game
}

test "what only the player has scouted makes no difference to the computer's bait" {
  var rich: Worths = [1; 15]
  rich[Int(each(Chamber.a, Chamber.g))] = 9
  var one = beyond_the_computers_sight(rich), other = beyond_the_computers_sight([1; 15])
  news = take_turn(edit one, :normal)
  expect news.contains("drops a feast")
  expect take_turn(edit other, :normal) == news
}

test "the computer plays the same in two sponges, until it scouts a worth that differs" {
  board = Game.deal(u32(each(0..6))).board
  var poor: Worths = [3; 15], rich: Worths = [3; 15]
  for chamber in [Chamber.a, Chamber.f, Chamber.g, Chamber.k] {
    poor[Int(chamber)] = 1
    rich[Int(chamber)] = 9
  }

  var one = Game(board, poor), other = Game(board, rich)
  expect one.view(:player) != other.view(:player)
  while not one.is_over() and one.view(:computer) == other.view(:computer) {
    expect take_turn(edit one, :easy).lines()[0] == take_turn(edit other, :easy).lines()[0]
    one.play(:pass)
    other.play(:pass)
  }
}
