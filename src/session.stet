// The conversation with the player: a line comes in, and some lines go out.
import ./advice/meal_warning { meal_warning }
import ./advice/plan_report { plan_report }
import ./advice/reach_report { about_shrimp, reach_by_size }
import ./advice/route_report { route_report }
import ./advice/threat_report { threat_report }
import ./bait
import ./board { Action, Board, everybody_fitted, is_legal, nobody_shrank }
import ./game { Game, View, with_feast }
import ./manual
import ./narration
import ./opponent { Level }
import ./orders { Order }
import ./shrimp { Shrimp }
import ./threats

pub type Session {
  game: Game,
  level: Level,
  diner: Shrimp? = none,  // The shrimp whose meal the last reply warned about.
  earlier: Game? = none,  // Where the player last used a turn, unless that was taken back.
  has_quit: Bool = false,
}
  claim @game.is_over() or @game.to_play() == :player
  claim if @diner is some(one) { is_legal(@game.board, :player, :eat(one)) }
  claim if @earlier is some(was) {
    was.to_play() == :player and @game.turns_left == max(was.turns_left - 2, 0)
  }
  claim if @earlier is some(was) { nobody_shrank(was.board, @game.board) }
  claim every pub method { @level == old @level }
  claim every pub method { nobody_shrank(old @game.board, @game.board) }

// Starts a game, in which the computer acts first. Also returns the opening text.
pub fn start(seed: u32, level: Level) -> (Session, Text) {
  claim result.0.level == level and result.0.earlier is none
  claim computer_turn called
  claim before opponent.choose(_, used) { used == level }

  var game = Game.deal(seed)
  news = computer_turn(edit game, level)
  text = """
    TOO BIG FOR THE DOOR (seed {seed}, level {level.name})
    {manual.introduction}

    {news}{narration.situation(game)}
    """
  (Session { game, level }, text)
}

pub fn Session.is_finished(self) -> Bool { @has_quit or @game.is_over() }

// Returns a line for each thing that the computer did.
fn computer_turn(edit game: Game, level: Level) -> Text {
  require game.to_play() == :computer

  // The board changes by the action that it chose from its own view at this level, and then in
  // rounds 4, 8 and 12 by one feast, which it also placed from its own view.
  spec seen = (old game).view(:computer)
  spec played = seen.board.after(:computer, opponent.choose(seen, level))
  claim {
    target = bait.choose_target(View { ..game.view(:computer), board: played })
    game.board
      == if game.round() is 4 | 8 | 12 and target is some(one) {
        with_feast(played, played.chamber_of(one))
      } else {
        played
      }
  }

  claim game.turns_left == old game.turns_left - 1
  claim only_the_exposed_moved(old game.board, game.board)
  claim is_fair_answer(old game.board, game.board) and nobody_shrank(old game.board, game.board)

  action = opponent.choose(game.view(:computer), level)
  var news = "Computer: {narration.describe(game.board, action)}\n"
  game.play(action) catch _ { panic("the computer chose an illegal action") }

  // This step and the last keep the claim's proof quick.
  prove game.board == played
  spec seen_next = game.view(:computer)

  if game.is_time_for_bait() and bait.choose_target(game.view(:computer)) is some(target) {
    chamber = game.board.chamber_of(target)

    // allow(slow-guard): The check looks at ten shrimp, three times in a game.
    game.drop_bait(chamber)
    news += "The computer drops a feast in {chamber.letter()}, right under {target.label}'s nose.\n"
  }

  // Bait reveals nothing new.
  prove View { ..game.view(:computer), board: played } == seen_next
  news
}

// Takes the computer's turn in two games that look the same to it, whatever worths they hide.
// The program never calls this. It's here for its claim.
pub fn the_computer_cannot_peek(edit one: Game, edit other: Game, level: Level) -> Bool {
  claim result

  if one.view(:computer) != other.view(:computer) { return true }
  _ = computer_turn(edit one, level)
  _ = computer_turn(edit other, level)

  // Its bait comes after its action, and so may depend on what that action has scouted.
  if one.view(:computer).worths == other.view(:computer).worths { return one.board == other.board }

  Shrimp.all.all(shrimp => {
    one.board.chamber_of(shrimp) == other.board.chamber_of(shrimp)
      and one.board.size_of(shrimp) == other.board.size_of(shrimp)
  })
}

// The player's action was played, and then the computer's answer, if there was a turn left for it.
spec fn played_a_round(was: Game, action: Action, now: Game) -> Bool {
  opaque

  played = was.board.after(:player, action)
  now.turns_left == max(was.turns_left - 2, 0)
    and (now.board == played or (not now.is_over() and is_fair_answer(played, now.board)))
}

// The computer fed none of the player's shrimp, and moved one only by a larger shrimp of its own.
spec fn is_fair_answer(was: Board, now: Board) -> Bool {
  everybody_fitted(was, now) and every one: Shrimp {
    from = was.chamber_of(one)
    if one.team == :player {
      now.size_of(one) == was.size_of(one)
        and (now.chamber_of(one) == from or any rival: Shrimp {
          rival.team == :computer
            and now.chamber_of(rival) == from
            and now.size_of(rival) > now.size_of(one)
        })
    }
  }
}

// `threats` gives an exposed shrimp 1 turn, so the player could have known of each of these shoves.
spec fn only_the_exposed_moved(was: Board, now: Board) -> Bool {
  every one: Shrimp {
    if one.team == :player and now.chamber_of(one) != was.chamber_of(one) {
      threats.is_exposed(was, one)
    }
  }
}

// Plays the player's action, and the computer's answer.
fn Session.play(edit self, action: Action) -> Text {
  require @game.to_play() == :player
  proved require @diner is none

  claim if is_legal(old @game.board, :player, action) {
    played_a_round(old @game, action, @game) and @earlier == old @game
  } else {
    @game == old @game and @earlier == old @earlier
  }

  claim if @game != old @game { result.ends_with(narration.situation(@game)) }

  claim if action is :pass { only_the_exposed_moved(old @game.board, @game.board) }

  var news = "You: {narration.describe(@game.board, action)}\n"
  was = @game
  @game.play(action) catch refusal { return narration.explain(@game.board, refusal) }
  @earlier = was
  if not @game.is_over() { news += computer_turn(edit @game, @level) }
  news + narration.situation(@game)
}

spec fn nobody_grew(was: Board, now: Board) -> Bool {
  every one: Shrimp { now.size_of(one) == was.size_of(one) }
}

// Goes back to where the player last used a turn, unless that would shrink a shrimp.
fn Session.undo(edit self) -> Text {
  proved require @diner is none

  was = @earlier else return "There's no order to take back."
  if Shrimp.all.first_where(one => @game.board.size_of(one) > was.board.size_of(one)) is some(fed) {
    return "That order can't be taken back: {fed.label} has eaten, and can never shrink."
  }

  @game = was
  @earlier = none
  "Your last order is taken back.\n" + narration.situation(@game)
}

fn Session.offer_meal(edit self, shrimp: Shrimp) -> Text {
  board = @game.board
  if board.refusal(:player, :eat(shrimp)) is some(refusal) {
    return narration.explain(board, refusal)
  }

  @diner = shrimp
  meal_warning(board, @game.turns_left, shrimp)
}

// The action that a line commits the player to. Asking for a meal is only a question.
spec fn commitment(line: Str, diner: Shrimp?) -> Action? {
  match orders.parse(line) catch _ { return none } {
    :act(:eat(_)) => none
    :act(action) => action
    :yes if diner is some(one) => :eat(one)
    else => none
  }
}

pub fn Session.respond(edit self, line: Str) -> Text {
  require not @is_finished()

  claim before opponent.choose(_, used) { used == old @level }

  // A legal order is carried out, and is then the one to take back. An undo brings back the whole
  // game as it was before that order, once, if nobody has grown. Any other line costs nothing.
  claim if commitment(line, old @diner) is some(action)
      and is_legal(old @game.board, :player, action) {
    played_a_round(old @game, action, @game) and @earlier == old @game
  } else if orders.parse(line) returns :undo
      and old @earlier is some(was)
      and nobody_grew(was.board, old @game.board) {
    @game == was
      and @earlier is none
      and result == "Your last order is taken back.\n" + narration.situation(was)
  } else {
    @game == old @game and @earlier == old @earlier
  }

  claim if orders.parse(line) returns :undo and old @earlier is none {
    result == "There's no order to take back."
  }

  // The computer's answer is always its own turn, with all that's proved of that.
  claim if @game != old @game and old @game.turns_left > 1 {
    orders.parse(line) returns :undo or computer_turn called
  }

  // Each round's reply ends with the position as it now is, so the last one gives the result.
  claim if @game != old @game { result.ends_with(narration.situation(@game)) }

  // A shove straight after a pass is one that `threats` gives 1 turn.
  claim if orders.parse(line) returns :act(:pass) {
    only_the_exposed_moved(old @game.board, @game.board)
  }

  claim if orders.parse(line) returns :threats {
    result == threat_report(@game.board, @game.turns_left)
  }

  // The other two counts are also of the game as it stands.
  claim if orders.parse(line) returns :route(one, to) {
    result == route_report(@game.board, @game.turns_left, one, to)
  }

  claim if orders.parse(line) returns :plan { result == plan_report(@game) }

  // Only quitting stops a game early.
  claim @is_finished() == (@game.is_over() or orders.parse(line) returns :quit)

  // A yes to a warning always grows the shrimp, and to the size that the warning gave.
  claim if old @diner is some(one) and orders.parse(line) returns :yes {
    @game.board.size_of(one) == (old @game.board).size_after_meal(one)
      and @game.board.size_of(one) > (old @game.board).size_of(one)
  }

  // A shrimp becomes the diner just when a meal that it may eat is asked for.
  claim every one: Shrimp {
    (@diner == one)
      == (orders.parse(line) returns :act(:eat(asked))
        and asked == one
        and is_legal(old @game.board, :player, :eat(one)))
  }

  // One of the player's shrimp only grows if it's the diner, and it's only the diner straight after
  // a reply that was its warning, for the board as it still is.
  claim every one: Shrimp {
    if one.team == :player and @game.board.size_of(one) != (old self).game.board.size_of(one) {
      old @diner == one
    }
  }

  claim if @diner is some(one) { result == meal_warning(@game.board, @game.turns_left, one) }

  // Only the very next line can accept a meal, so its warning can't go out of date.
  diner = @diner.take()
  order = orders.parse(line) catch misread { return misread.message }
  match order {
    :act(:eat(shrimp)) => @offer_meal(shrimp)
    :act(action) => @play(action)
    :yes if diner is some(shrimp) => @play(:eat(shrimp))
    :no if diner is some(shrimp) => "{shrimp.label} leaves it. Your order?"
    :yes | :no => "There's no question to answer. To be offered a meal, try \"pip eat\"."
    :undo => @undo()
    :inspect(shrimp) => about_shrimp(@game.board, shrimp)
    :route(shrimp, to) => route_report(@game.board, @game.turns_left, shrimp, to)
    :plan => plan_report(@game)
    :threats => threat_report(@game.board, @game.turns_left)
    :reach => reach_by_size(@game.board.sponge)
    :map => narration.situation(@game)
    :help => manual.help
    :rules => manual.rules
    :quit => {
      @has_quit = true
      "You leave the sponge."
    }
  }
}

// Gives a line to a session, and to that session as it is after an order is given and taken back.
// The program never calls this. It's here for its claim.
pub fn an_undone_order_leaves_no_trace(session: Session, line: Str) -> Bool {
  // Only a second undo can tell them apart, since it goes back one order only.
  claim if orders.parse(line) returns order and order != :undo { result }

  claim if orders.parse(line) fails _ { result }

  var plain = copy session, undone = Session { ..session, earlier: none }
  plain.respond(line) == undone.respond(line)
    and (plain.game, plain.diner, plain.has_quit) == (undone.game, undone.diner, undone.has_quit)
}
