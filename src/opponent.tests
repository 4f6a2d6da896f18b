import random
import ./fixtures { Walls, board_with }
import ./game { Game }
import ./scoring
import ./shrimp { Body }

fn view_of(board: Board, turns_left: Size) -> View {
  View { board, turns_left, worths: [1, 6, 2, 1, 1, 1, 1, 7, 1, 1, 1, 1, 1, 1, 1] }
}

test "it uses its last turn to make a pair in the richer chamber" {
  board = board_with([(:vex, :a, 1), (:wub, :b, 1)])
  expect choose(view_of(board, 2), each(Level.all)) == :swim(:vex, :b)
}

test "it breaks up the player's pair" {
  board = board_with([(:vex, :h, 3), (:pip, :h, 1), (:qiu, :h, 3)])
  expect choose(view_of(board, 2), each(Level.all)) is :shove(:vex, :pip, _)
}

test "it eats to tip a tie, though that shuts its champion in" {
  var board = board_with([(:vex, :h, 3), (:wub, :h, 3), (:pip, :h, 3), (:qiu, :h, 3)])
  board.put_food(:h, :crumb)
  expect choose(view_of(board, 2), each(Level.all)) == :eat(:vex)
}

test "it leaves a meal that would cut a shrimp off from its only partner" {
  var board = board_with([(:vex, :c, 2), (:wub, :b, 3)])
  board.put_food(:c, :crumb)
  expect choose(view_of(board, 10), each(Level.all)) == :swim(:vex, :b)
}

// Finds a team's legal actions by trying every action that there is.
fn allowed_actions(board: Board, team: Team) -> List<Action> {
  var actions: List<Action> = [:pass]
  for shrimp in Shrimp.all {
    actions.push(:eat(shrimp))
    for to in Chamber.all {
      actions.push(:swim(shrimp, to))
      for victim in Shrimp.all { actions.push(:shove(shrimp, victim, to)) }
    }
  }

  actions.filter(action => board.refusal(team, action) is none)
}

test "it considers every legal action, once" (walls: Walls, bodies: [Body; 10], team: Team) {
  var board = Board(walls.sponge(), bodies)
  board.put_food(bodies[0].chamber, :crumb)
  board.put_food(bodies[9].chamber, :feast)
  considered = legal_actions(Atlas(board.sponge), board, team)
  allowed = allowed_actions(board, team)
  expect considered.size == allowed.size
  expect allowed.all(action => considered.has(action))
}

// Rates a board for the computer by trying every line of play, with no pruning.
fn plain_rating(outlook: Outlook, board: Board, turns_left: Size, depth: Int) -> Int {
  if depth == 0 or turns_left == 0 { return outlook.rate(board, turns_left) }
  team = team_to_play(turns_left)
  ratings = legal_actions(outlook.atlas, board, team)
    .map(action => plain_rating(outlook, board.after(team, action), turns_left - 1, depth - 1))
  (if team == :computer { ratings.max() } else { ratings.min() })
    else panic("a team can always pass")
}

test "each level chooses as well as a plain search of its depth" {
  set_time_limit(120s)
  (level, depth) = each((Level.easy, 1), (Level.normal, 2), (Level.hard, 4))
  for seed in 0..12 {
    // Four shrimp of size 2 or 3 have few enough actions to try them all.
    var rng = random.new(seed)
    var board = board_with(
      [Shrimp.pip, Shrimp.qiu, Shrimp.vex, Shrimp.wub].map(
        one => (one, Chamber.all[rng.below(10)], 2 + rng.below(2))
      )
    )
    board.put_food(Chamber.all[rng.below(10)], :crumb)
    view = view_of(board, 2 + 2 * rng.below(4))
    outlook = Outlook(view, :computer)
    chosen = board.after(:computer, choose(view, level))
    expect plain_rating(outlook, chosen, view.turns_left - 1, depth - 1)
      == plain_rating(outlook, board, view.turns_left, depth)
  }
}

fn play_out(seed: u32, player: Level, computer: Level) -> Game {
  var game = Game.deal(seed)
  while not game.is_over() {
    level = if game.to_play() == :player { player } else { computer }
    game.play(choose(game.view(game.to_play()), level))
  }

  game
}

test "looking further ahead pays off over a run of games, with each side played in turn" {
  set_time_limit(120s)
  var lead = 0
  for seed in 0..8 {
    as_player = play_out(u32(seed), :normal, :easy)
    as_computer = play_out(u32(seed), :easy, :normal)
    lead += as_player.score(:player) - as_player.score(:computer)
    lead += as_computer.score(:computer) - as_computer.score(:player)
  }

  expect lead > 0
}

test "a worth that it hasn't scouted makes no difference to what it's shown" {
  board = board_with([(:vex, :e, 1), (:pip, :a, 1)])
  var rich: scoring.Worths = [1; 15]
  rich[Int(Chamber.a)] = 9
  expect Game(board, rich).view(:computer) == Game(board, [1; 15]).view(:computer)
  expect Game(board, rich).view(:player) != Game(board, [1; 15]).view(:player)
}
