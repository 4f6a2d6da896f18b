// A claim can't make a call that edits a session, so this rule about two replies has to be a
// function. The program never calls it.
part of session

// Gives a line to a session, and to that session as it is after an order is given and taken back.
pub fn an_undone_order_leaves_no_trace(session: Session, line: Str) -> Bool {
  // Only a second undo can tell them apart, since it goes back one order only.
  claim if orders.parse(line) returns order and order != :undo { result }

  claim if orders.parse(line) fails _ { result }

  var plain = copy session, undone = Session { ..session, earlier: none }
  plain.respond(line) == undone.respond(line)
    and (plain.game, plain.diner, plain.has_quit) == (undone.game, undone.diner, undone.has_quit)
}
