// These tests start from the helpers in session.tests.

test "a meal waits for a yes" {
  var session = tempted()
  expect session.respond("pip eat").contains("Put out of reach: C D E G H I J\n")
  expect session.game == tempted().game
  expect session.respond("y").starts_with("You: Pip eats in A, and grows to size 3.\nComputer: ")
  expect (session.game.board.size_of(:pip), session.game.round()) == (3, 2)
}

test "any other answer calls the meal off" {
  var session = tempted()
  _ = session.respond("pip eat")
  _ = session.respond(each("no", "", "nonsense", "pass", "pip b", "qiu eat", "reach"))
  expect session.respond("yes").starts_with("There's no question to answer.")
  expect session.game.board.size_of(:pip) == 1
}

test "counting turns calls the meal off, and changes nothing else" {
  var session = tempted()
  _ = session.respond("pip eat")
  _ = session.respond(each("route pip d", "route pip z", "plan", "threats"))
  expect session == tempted()
}

test "turning a meal down costs nothing" {
  var session = tempted()
  _ = session.respond("pip eat")
  expect session.respond(each("no", "n")) == "Pip leaves it. Your order?"
  expect session == tempted()
}

test "another order in place of an answer is carried out" {
  var asked = tempted(), direct = tempted()
  _ = asked.respond("pip eat")
  expect asked.respond("pip b") == direct.respond("pip b")
  expect asked == direct
  expect asked.game.board.chamber_of(:pip) == :b
}

test "a yes accepts the latest of two warnings" {
  var session = with_feast_in_a([(:pip, :a, 1), (:qiu, :a, 2)])
  _ = session.respond("pip eat")
  expect session.respond("qiu eat").starts_with("Qiu would grow from size 2 to 4,")
  _ = session.respond("yes")
  expect (session.game.board.size_of(:pip), session.game.board.size_of(:qiu)) == (1, 4)
}

test "looking up a rival by its first letter doesn't accept a meal" {
  rival = each(Shrimp.all.filter(one => one.team == :computer))
  var session = tempted()
  _ = session.respond("pip eat")
  reply = session.respond(rival.label.first_bytes(1))
  expect session.game.board.size_of(:pip) == 1
  expect reply.starts_with("{rival.label} is size 1, in ")
}
