import random
import ./fixtures { board_with }
import ./sponge { Chamber }

// It's the player's turn, and Pip is in A beside a feast.
fn tempted() -> Session {
  var board = board_with([(:pip, :a, 1), (:qiu, :b, 3)])
  board.put_food(:a, :feast)
  var game = Game(board, [1; 15])
  game.play(:pass)
  Session { game, level: :easy }
}

test "a meal waits for a yes" {
  var session = tempted()
  expect session.respond("pip eat").contains("Put out of reach: C D E G H I J\n")
  expect session.game == tempted().game
  expect session.respond("y").starts_with("You: Pip eats in A, and grows to size 3.\nComputer: ")
  expect (session.game.board.size_of(:pip), session.game.round()) == (3, 2)
}

test "any other answer calls the meal off" {
  var session = tempted()
  _ = session.respond("pip eat")
  _ = session.respond(each("no", "", "nonsense", "pass", "pip b", "qiu eat", "reach"))
  expect session.respond("yes").starts_with("There's no question to answer.")
  expect session.game.board.size_of(:pip) == 1
}

test "counting turns calls the meal off, and changes nothing else" {
  var session = tempted()
  _ = session.respond("pip eat")
  _ = session.respond(each("route pip d", "route pip z", "plan", "threats"))
  expect session == tempted()
}

test "turning a meal down costs nothing" {
  var session = tempted()
  _ = session.respond("pip eat")
  expect session.respond(each("no", "n")) == "Pip leaves it. Your order?"
  expect session == tempted()
}

test "another order in place of an answer is carried out" {
  var asked = tempted(), direct = tempted()
  _ = asked.respond("pip eat")
  expect asked.respond("pip b") == direct.respond("pip b")
  expect asked == direct
  expect asked.game.board.chamber_of(:pip) == :b
}

test "a yes accepts the latest of two warnings" {
  var board = board_with([(:pip, :a, 1), (:qiu, :a, 2)])
  board.put_food(:a, :feast)
  var game = Game(board, [1; 15])
  game.play(:pass)
  var session = Session { game, level: :easy }
  _ = session.respond("pip eat")
  expect session.respond("qiu eat").starts_with("Qiu would grow from size 2 to 4,")
  _ = session.respond("yes")
  expect (session.game.board.size_of(:pip), session.game.board.size_of(:qiu)) == (1, 4)
}

test "asking about a shrimp describes that shrimp" {
  one = each(Shrimp.all)
  var session = tempted()
  expect session.respond("reach {one.name}").starts_with("{one.label} is size ")
}

test "looking up a rival by its first letter doesn't accept a meal" {
  rival = each(Shrimp.all.filter(one => one.team == :computer))
  var session = tempted()
  _ = session.respond("pip eat")
  reply = session.respond(rival.label.first_bytes(1))
  expect session.game.board.size_of(:pip) == 1
  expect reply.starts_with("{rival.label} is size 1, in ")
}

test "a question, a typo or a refused order changes nothing" {
  (line, reply) = each(
    ("help", "Each of these takes your turn."),
    ("rules", "ROUNDS"),
    ("map", "+---"),
    ("reach", "A shrimp can't leave its group."),
    ("vex", "VEX is size 1, in K."),
    ("pip x", "There's no such chamber."),
    ("vex l", "VEX isn't one of your shrimp."),
    ("qiu c", "Qiu (size 3) is too big for every way to C."),
    ("qiu eat", "There's nothing to eat in B."),
  )
  var session = tempted()
  expect session.respond(line).starts_with(reply)
  expect session == tempted()
}

test "undo is refused after the player's meal, and changes nothing" {
  var session = tempted()
  for line in ["pip b", "pip a", "pip eat", "yes"] { _ = session.respond(line) }
  fed = session
  for _ in 0..2 {
    expect session.respond("undo")
      == "That order can't be taken back: Pip has eaten, and can never shrink."
    expect session == fed
  }
}

test "undo is refused if the computer answered with a meal, but not after the next order" {
  var session = start(7, :normal).0
  expect session.respond("pip k").contains("Computer: XAN eats in G")
  fed = session
  expect session.respond("undo")
    == "That order can't be taken back: XAN has eaten, and can never shrink."
  expect session == fed

  _ = session.respond("pass")
  expect session.respond("undo").starts_with("Your last order is taken back.\n")
  expect session.game == fed.game
}

test "a refused undo still calls the meal off" {
  var session = tempted()
  _ = session.respond("pip eat")
  expect session.respond("undo") == "There's no order to take back."
  expect session == tempted()
}

test "undo leaves no trace of a slip, at any level" {
  // In these games, the computer doesn't answer with a meal.
  (seed, level) = each((12, Level.easy), (12, Level.normal), (2, Level.hard))
  opening = start(u32(seed), level).0
  var session = copy opening
  expect session.respond("pip g").starts_with("You: ")
  _ = session.respond("undo")
  expect session == opening
}

test "bait arrives in round 4" {
  var session = start(1, :easy).0
  for _ in 0..2 { expect not session.respond("pass").contains("feast") }
  expect session.respond("pass").contains("The computer drops a feast in F")
  expect session.game.board.food_in(:f) == :feast
}

test "the computer answers at the game's level" {
  var game = Game(board_with([(:pip, :i, 1), (:qiu, :c, 2), (:vex, :d, 1), (:wub, :j, 1)]), [3; 15])
  game.play(:pass)
  var passed = copy game, choices = List<Action>()
  passed.play(:pass)
  for level in Level.all {
    choice = opponent.choose(passed.view(:computer), level)
    var session = Session { game, level }
    expect session.respond("pass").lines()[1]
      == "Computer: {narration.describe(game.board, choice)}"
    choices.push_unique(choice)
  }

  // If this fails, find another board on which the three levels disagree.
  expect choices.size == 3
}

fn random_line(edit rng: random.Rng) -> Text {
  who = Shrimp.all[rng.below(5)].name
  to = Chamber.all[rng.below(15)].name
  match rng.below(5) {
    0 => "{who} {to}"
    1 => "{who} eat"
    2 => "yes"
    else => "{who} shove {Shrimp.all[rng.below(10)].name} {to}"
  }
}

test "games of random orders reach a result, and only an accepted order changes anything" {
  set_time_limit(120s)
  for seed in 0..20 {
    var session = start(u32(seed), :easy).0, rng = random.new(seed)
    while not session.is_finished() {
      was = session.game
      reply = session.respond(random_line(edit rng))
      expect reply.starts_with("You: ") == (session.game != was)
      expect reply.contains("The game is over.") == session.is_finished()
    }
  }
}

// Plays a game that has no undo in it.
fn replayed(seed: Int, lines: [Text]) -> Session {
  var session = start(u32(seed), :easy).0
  for line in lines { _ = session.respond(line) }
  session
}

// Returns the first shrimp that a reply says has eaten.
fn first_to_eat(reply: Str) -> Str? {
  line = try reply.lines().first_where(line => line.contains(" eats in "))
  line.words().get(1)
}

test "a game with undo in it goes as one that never had the orders that were taken back" {
  set_time_limit(120s)
  var undone = 0, refused_for_meals = 0, double_meals = 0
  for seed in 0..20 {
    // The model is the lines that still count, and the last turn's place among them and its reply.
    var kept = List<Text>(), last_turn: (Int, Text)? = none
    var session = start(u32(seed), :easy).0, plain = replayed(seed, kept), rng = random.new(seed)
    while not session.is_finished() {
      if rng.below(20) > 0 {
        line = random_line(edit rng)
        reply = session.respond(line)
        expect reply == plain.respond(line)
        if reply.starts_with("You: ") { last_turn = (kept.size, reply) }
        kept.push(line)
        continue
      }

      reply = session.respond("undo")
      match last_turn {
        none => expect reply == "There's no order to take back."
        some((_, news)) if first_to_eat(news) is some(name) => {
          expect reply == "That order can't be taken back: {name} has eaten, and can never shrink."
          refused_for_meals += 1
          if news.count(" eats in ") == 2 { double_meals += 1 }
        }
        some((at, _)) => {
          kept.truncate(at)
          last_turn = none
          plain = replayed(seed, kept)
          expect reply == "Your last order is taken back.\n{plain.respond("map")}"
          undone += 1
        }
      }

      // Like `map`, an undo calls off a waiting meal.
      kept.push("map")
      _ = plain.respond("map")
      expect session.game == plain.game
    }
  }

  expect undone > 0 and refused_for_meals > 0 and double_meals > 0
}
