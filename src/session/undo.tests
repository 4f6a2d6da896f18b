// These tests start from the helpers in session.tests.
import random

test "undo is refused after the player's meal, and changes nothing" {
  var session = tempted()
  for line in ["pip b", "pip a", "pip eat", "yes"] { _ = session.respond(line) }
  fed = session
  for _ in 0..2 {
    expect session.respond("undo")
      == "That order can't be taken back: Pip has eaten, and can never shrink."
    expect session == fed
  }
}

test "undo is refused if the computer answered with a meal, but not after the next order" {
  var session = start(7, :normal).0
  expect session.respond("pip k").contains("Computer: XAN eats in G")
  fed = session
  expect session.respond("undo")
    == "That order can't be taken back: XAN has eaten, and can never shrink."
  expect session == fed

  _ = session.respond("pass")
  expect session.respond("undo").starts_with("Your last order is taken back.\n")
  expect session.game == fed.game
}

test "a refused undo still calls the meal off" {
  var session = tempted()
  _ = session.respond("pip eat")
  expect session.respond("undo") == "There's no order to take back."
  expect session == tempted()
}

test "undo leaves no trace of a slip, at any level" {
  // In these games, the computer doesn't answer with a meal.
  (seed, level) = each((12, Level.easy), (12, Level.normal), (2, Level.hard))
  opening = start(u32(seed), level).0
  var session = copy opening
  expect session.respond("pip g").starts_with("You: ")
  _ = session.respond("undo")
  expect session == opening
}

// Plays a game that has no undo in it.
fn replayed(seed: Int, lines: [Text]) -> Session {
  var session = start(u32(seed), :easy).0
  for line in lines { _ = session.respond(line) }
  session
}

// Returns the first shrimp that a reply says has eaten.
fn first_to_eat(reply: Str) -> Str? {
  line = try reply.lines().first_where(line => line.contains(" eats in "))
  line.words().get(1)
}

test "a game with undo in it goes as one that never had the orders that were taken back" {
  set_time_limit(120s)
  var undone = 0, refused_for_meals = 0, double_meals = 0
  for seed in 0..20 {
    // The model is the lines that still count, and the last turn's place among them and its reply.
    var kept = List<Text>(), last_turn: (Int, Text)? = none
    var session = start(u32(seed), :easy).0, plain = replayed(seed, kept), rng = random.new(seed)
    while not session.is_finished() {
      if rng.below(20) > 0 {
        line = random_line(edit rng)
        reply = session.respond(line)
        expect reply == plain.respond(line)
        if reply.starts_with("You: ") { last_turn = (kept.size, reply) }
        kept.push(line)
        continue
      }

      reply = session.respond("undo")
      match last_turn {
        none => expect reply == "There's no order to take back."
        some((_, news)) if first_to_eat(news) is some(name) => {
          expect reply == "That order can't be taken back: {name} has eaten, and can never shrink."
          refused_for_meals += 1
          if news.count(" eats in ") == 2 { double_meals += 1 }
        }
        some((at, _)) => {
          kept.truncate(at)
          last_turn = none
          plain = replayed(seed, kept)
          expect reply == "Your last order is taken back.\n{plain.respond("map")}"
          undone += 1
        }
      }

      // Like `map`, an undo calls off a waiting meal.
      kept.push("map")
      _ = plain.respond("map")
      expect session.game == plain.game
    }
  }

  expect undone > 0 and refused_for_meals > 0 and double_meals > 0
}
