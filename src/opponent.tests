import ./fixtures { board_with }
import ./game { Game }
import ./scoring

fn view_of(board: Board, turns_left: Size) -> View {
  View { board, turns_left, worths: [1, 6, 2, 1, 1, 1, 1, 7, 1, 1, 1, 1, 1, 1, 1] }
}

test "it uses its last turn to make a pair in the richer chamber" {
  board = board_with([(:vex, :a, 1), (:wub, :b, 1)])
  expect choose(view_of(board, 2), each(Level.all)) == :swim(:vex, :b)
}

test "it breaks up the player's pair" {
  board = board_with([(:vex, :h, 3), (:pip, :h, 1), (:qiu, :h, 3)])
  expect choose(view_of(board, 2), each(Level.all)) is :shove(:vex, :pip, _)
}

test "it eats to tip a tie, though that shuts its champion in" {
  var board = board_with([(:vex, :h, 3), (:wub, :h, 3), (:pip, :h, 3), (:qiu, :h, 3)])
  board.put_food(:h, :crumb)
  expect choose(view_of(board, 2), each(Level.all)) == :eat(:vex)
}

test "it leaves a meal that would cut a shrimp off from its only partner" {
  var board = board_with([(:vex, :c, 2), (:wub, :b, 3)])
  board.put_food(:c, :crumb)
  expect choose(view_of(board, 10), each(Level.all)) == :swim(:vex, :b)
}

fn play_out(seed: u32, player: Level, computer: Level) -> Game {
  var game = Game.deal(seed)
  while not game.is_over() {
    level = if game.to_play() == :player { player } else { computer }
    game.play(choose(game.view(game.to_play()), level))
  }

  game
}

test "looking further ahead pays off over a run of games, with each side played in turn" {
  set_time_limit(120s)
  var lead = 0
  for seed in 0..8 {
    as_player = play_out(u32(seed), :normal, :easy)
    as_computer = play_out(u32(seed), :easy, :normal)
    lead += as_player.score(:player) - as_player.score(:computer)
    lead += as_computer.score(:computer) - as_computer.score(:player)
  }

  expect lead > 0
}

test "a worth that it hasn't scouted makes no difference to what it's shown" {
  board = board_with([(:vex, :e, 1), (:pip, :a, 1)])
  var rich: scoring.Worths = [1; 15]
  rich[Int(Chamber.a)] = 9
  expect Game(board, rich).view(:computer) == Game(board, [1; 15]).view(:computer)
  expect Game(board, rich).view(:player) != Game(board, [1; 15]).view(:player)
}
