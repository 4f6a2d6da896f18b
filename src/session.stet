// The conversation with the player: a line comes in, and some lines go out.
part session/meals, session/undo, proofs/session

import ./advice/meal_warning { meal_warning }
import ./advice/plan_report { plan_report }
import ./advice/reach_report { about_shrimp, reach_by_size }
import ./advice/route_report { route_report }
import ./advice/threat_report { threat_report }
import ./board { Action, Board, is_legal, nobody_shrank }
import ./computer { is_fair_answer, only_the_exposed_moved }
import ./game { Game }
import ./manual
import ./narration
import ./opponent { Level }
import ./orders { Order }
import ./shrimp { Shrimp }

pub type Session {
  game: Game,
  level: Level,
  diner: Shrimp? = none,  // The shrimp whose meal the last reply warned about.
  earlier: Game? = none,  // Where the player last used a turn, unless that was taken back.
  has_quit: Bool = false,
}
  claim @game.is_over() or @game.to_play() == :player
  claim if @diner is some(one) { is_legal(@game.board, :player, :eat(one)) }
  claim if @earlier is some(was) {
    was.to_play() == :player and @game.turns_left == max(was.turns_left - 2, 0)
  }
  claim if @earlier is some(was) { nobody_shrank(was.board, @game.board) }
  claim every pub method { @level == old @level }
  claim every pub method { nobody_shrank(old @game.board, @game.board) }

// Starts a game, in which the computer acts first. Also returns the opening text.
pub fn start(seed: u32, level: Level) -> (Session, Text) {
  claim result.0.level == level and result.0.earlier is none
  claim computer.take_turn called
  claim before opponent.choose(_, used) { used == level }

  var game = Game.deal(seed)
  news = computer.take_turn(edit game, level)
  text = """
    TOO BIG FOR THE DOOR (seed {seed}, level {level.name})
    {manual.introduction}

    {news}{narration.situation(game)}
    """
  (Session { game, level }, text)
}

pub fn Session.is_finished(self) -> Bool { @has_quit or @game.is_over() }

// The player's action was played, and then the computer's answer, if there was a turn left for it.
spec fn played_a_round(was: Game, action: Action, now: Game) -> Bool {
  opaque

  played = was.board.after(:player, action)
  now.turns_left == max(was.turns_left - 2, 0)
    and (now.board == played or (not now.is_over() and is_fair_answer(played, now.board)))
}

// Plays the player's action, and the computer's answer.
fn Session.play(edit self, action: Action) -> Text {
  require @game.to_play() == :player
  proved require @diner is none

  claim if is_legal(old @game.board, :player, action) {
    played_a_round(old @game, action, @game) and @earlier == old @game
  } else {
    @game == old @game and @earlier == old @earlier
  }

  claim if @game != old @game { result.ends_with(narration.situation(@game)) }

  claim if action is :pass { only_the_exposed_moved(old @game.board, @game.board) }

  var news = "You: {narration.describe(@game.board, action)}\n"
  was = @game
  @game.play(action) catch refusal { return narration.explain(@game.board, refusal) }
  @earlier = was
  if not @game.is_over() { news += computer.take_turn(edit @game, @level) }
  news + narration.situation(@game)
}

// The action that a line commits the player to. Asking for a meal is only a question.
spec fn commitment(line: Str, diner: Shrimp?) -> Action? {
  match orders.parse(line) catch _ { return none } {
    :act(:eat(_)) => none
    :act(action) => action
    :yes if diner is some(one) => :eat(one)
    else => none
  }
}

pub fn Session.respond(edit self, line: Str) -> Text {
  require not @is_finished()

  claim before opponent.choose(_, used) { used == old @level }

  // A legal order is carried out, and is then the one to take back. An undo brings back the whole
  // game as it was before that order, once, if nobody has grown. Any other line costs nothing.
  claim if commitment(line, old @diner) is some(action)
      and is_legal(old @game.board, :player, action) {
    played_a_round(old @game, action, @game) and @earlier == old @game
  } else if orders.parse(line) returns :undo
      and old @earlier is some(was)
      and nobody_grew(was.board, old @game.board) {
    @game == was
      and @earlier is none
      and result == "Your last order is taken back.\n" + narration.situation(was)
  } else {
    @game == old @game and @earlier == old @earlier
  }

  claim if orders.parse(line) returns :undo and old @earlier is none {
    result == "There's no order to take back."
  }

  // The computer's answer is always its own turn, with all that's proved of that.
  claim if @game != old @game and old @game.turns_left > 1 {
    orders.parse(line) returns :undo or computer.take_turn called
  }

  // Each round's reply ends with the position as it now is, so the last one gives the result.
  claim if @game != old @game { result.ends_with(narration.situation(@game)) }

  // A shove straight after a pass is one that `threats` gives 1 turn.
  claim if orders.parse(line) returns :act(:pass) {
    only_the_exposed_moved(old @game.board, @game.board)
  }

  claim if orders.parse(line) returns :threats {
    result == threat_report(@game.board, @game.turns_left)
  }

  // The other two counts are also of the game as it stands.
  claim if orders.parse(line) returns :route(one, to) {
    result == route_report(@game.board, @game.turns_left, one, to)
  }

  claim if orders.parse(line) returns :plan { result == plan_report(@game) }

  // Only quitting stops a game early.
  claim @is_finished() == (@game.is_over() or orders.parse(line) returns :quit)

  // A yes to a warning always grows the shrimp, and to the size that the warning gave.
  claim if old @diner is some(one) and orders.parse(line) returns :yes {
    @game.board.size_of(one) == (old @game.board).size_after_meal(one)
      and @game.board.size_of(one) > (old @game.board).size_of(one)
  }

  // A shrimp becomes the diner just when a meal that it may eat is asked for.
  claim every one: Shrimp {
    (@diner == one)
      == (orders.parse(line) returns :act(:eat(asked))
        and asked == one
        and is_legal(old @game.board, :player, :eat(one)))
  }

  // One of the player's shrimp only grows if it's the diner, and it's only the diner straight after
  // a reply that was its warning, for the board as it still is.
  claim every one: Shrimp {
    if one.team == :player and @game.board.size_of(one) != (old self).game.board.size_of(one) {
      old @diner == one
    }
  }

  claim if @diner is some(one) { result == meal_warning(@game.board, @game.turns_left, one) }

  // Only the very next line can accept a meal, so its warning can't go out of date.
  diner = @diner.take()
  order = orders.parse(line) catch misread { return misread.message }
  match order {
    :act(:eat(shrimp)) => @offer_meal(shrimp)
    :act(action) => @play(action)
    :yes if diner is some(shrimp) => @play(:eat(shrimp))
    :no if diner is some(shrimp) => "{shrimp.label} leaves it. Your order?"
    :yes | :no => "There's no question to answer. To be offered a meal, try \"pip eat\"."
    :undo => @undo()
    :inspect(shrimp) => about_shrimp(@game.board, shrimp)
    :route(shrimp, to) => route_report(@game.board, @game.turns_left, shrimp, to)
    :plan => plan_report(@game)
    :threats => threat_report(@game.board, @game.turns_left)
    :reach => reach_by_size(@game.board.sponge)
    :map => narration.situation(@game)
    :help => manual.help
    :rules => manual.rules
    :quit => {
      @has_quit = true
      "You leave the sponge."
    }
  }
}
