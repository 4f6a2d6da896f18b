// The helpers at the top are shared with the tests of this module's parts, in session/.
import random
import ./fixtures { board_with }
import ./sponge { BodySize, Chamber }

// It's the player's turn in round 1, at the easy level.
fn with_feast_in_a(placed: [(Shrimp, Chamber, BodySize)]) -> Session {
  var board = board_with(placed)
  board.put_food(:a, :feast)
  var game = Game(board, [1; 15])
  game.play(:pass)
  Session { game, level: :easy }
}

// Pip is beside a feast, and Qiu isn't.
fn tempted() -> Session { with_feast_in_a([(:pip, :a, 1), (:qiu, :b, 3)]) }

fn random_line(edit rng: random.Rng) -> Text {
  who = Shrimp.all[rng.below(5)].name
  to = Chamber.all[rng.below(15)].name
  match rng.below(5) {
    0 => "{who} {to}"
    1 => "{who} eat"
    2 => "yes"
    else => "{who} shove {Shrimp.all[rng.below(10)].name} {to}"
  }
}

test "asking about a shrimp describes that shrimp" {
  one = each(Shrimp.all)
  var session = tempted()
  expect session.respond("reach {one.name}").starts_with("{one.label} is size ")
}

test "a question, a typo or a refused order changes nothing" {
  (line, reply) = each(
    ("help", "Each of these takes your turn."),
    ("rules", "ROUNDS"),
    ("map", "+---"),
    ("reach", "A shrimp can't leave its group."),
    ("vex", "VEX is size 1, in K."),
    ("pip x", "There's no such chamber."),
    ("vex l", "VEX isn't one of your shrimp."),
    ("qiu c", "Qiu (size 3) is too big for every way to C."),
    ("qiu eat", "There's nothing to eat in B."),
  )
  var session = tempted()
  expect session.respond(line).starts_with(reply)
  expect session == tempted()
}

test "bait arrives in round 4" {
  var session = start(1, :easy).0
  for _ in 0..2 { expect not session.respond("pass").contains("feast") }
  expect session.respond("pass").contains("The computer drops a feast in F")
  expect session.game.board.food_in(:f) == :feast
}

test "the computer answers at the game's level" {
  var game = Game(board_with([(:pip, :i, 1), (:qiu, :c, 2), (:vex, :d, 1), (:wub, :j, 1)]), [3; 15])
  game.play(:pass)
  var passed = copy game, choices = List<Action>()
  passed.play(:pass)
  for level in Level.all {
    choice = opponent.choose(passed.view(:computer), level)
    var session = Session { game, level }
    expect session.respond("pass").lines()[1]
      == "Computer: {narration.describe(game.board, choice)}"
    choices.push_unique(choice)
  }

  // If this fails, find another board on which the three levels disagree.
  expect choices.size == 3
}

test "games of random orders reach a result, and only an accepted order changes anything" {
  set_time_limit(120s)
  for seed in 0..20 {
    var session = start(u32(seed), :easy).0, rng = random.new(seed)
    while not session.is_finished() {
      was = session.game
      reply = session.respond(random_line(edit rng))
      expect reply.starts_with("You: ") == (session.game != was)
      expect reply.contains("The game is over.") == session.is_finished()
    }
  }
}
