// The conversation with the player: a line comes in, and some lines go out.
part session/meals, session/undo, proofs/session

import ./advice/meal_warning { meal_warning }
import ./advice/plan_report { plan_report }
import ./advice/reach_report { about_shrimp, reach_by_size }
import ./advice/route_report { route_report }
import ./advice/threat_report { threat_report }
import ./board { Action, Board, is_legal, nobody_shrank }
import ./computer { is_fair_answer, only_the_exposed_moved }
import ./game { Game }
import ./manual
import ./narration
import ./opponent { Level }
import ./orders { Order }
import ./shrimp { Shrimp }

pub type Session {
  game: Game,
  level: Level,
  diner: Shrimp? = none,  // The shrimp whose meal the last reply warned about.
  earlier: Game? = none,  // Where the player last used a turn, unless that was taken back.
  has_quit: Bool = false,
}
  claim @game.is_over() or @game.to_play() == :player
  claim if @diner is some(one) { is_legal(@game.board, :player, :eat(one)) }
  claim if @earlier is some(was) {
    was.to_play() == :player and @game.turns_left == max(was.turns_left - 2, 0)
  }
  claim if @earlier is some(was) { nobody_shrank(was.board, @game.board) }
  claim every pub method { @level == old @level }
  claim every pub method { nobody_shrank(old @game.board, @game.board) }

// Starts a game, in which the computer acts first. Also returns the opening text.
pub fn start(seed: u32, level: Level) -> (Session, Text) {
  claim result.0.level == level and result.0.earlier is none
  claim computer.take_turn called
  claim before opponent.choose(_, used) { used == level }

  var game = Game.deal(seed)
  news = computer.take_turn(edit game, level)
  text = """
    TOO BIG FOR THE DOOR (seed {seed}, level {level.name})
    {manual.introduction}

    {news}{narration.situation(game)}
    """
  (Session { game, level }, text)
}

pub fn Session.is_finished(self) -> Bool { @has_quit or @game.is_over() }

// The player's action was played, and then the computer's answer, if there was a turn left for it.
spec fn played_a_round(was: Game, action: Action, now: Game) -> Bool {
  opaque

  played = was.board.after(:player, action)
  now.turns_left == max(was.turns_left - 2, 0)
    and (now.board == played or (not now.is_over() and is_fair_answer(played, now.board)))
}

// Plays the player's action, and the computer's answer.
fn Session.play(edit self, action: Action) -> Text {
  require @game.to_play() == :player
  proved require @diner is none

  claim if is_legal(old @game.board, :player, action) {
    played_a_round(old @game, action, @game) and @earlier == old @game
  } else {
    @game == old @game and @earlier == old @earlier
  }

  claim if @game != old @game { result.ends_with(narration.situation(@game)) }

  claim if action is :pass { only_the_exposed_moved(old @game.board, @game.board) }

  var news = "You: {narration.describe(@game.board, action)}\n"
  was = @game
  @game.play(action) catch refusal { return narration.explain(@game.board, refusal) }
  @earlier = was
  if not @game.is_over() { news += computer.take_turn(edit @game, @level) }
  news + narration.situation(@game)
}

spec fn order_in(line: Str) -> Order? {
  orders.parse(line) catch _ { return none }
}

// The legal action that an order commits the player to, if any. Asking for a meal is only a
// question.
spec fn commitment(session: Session, order: Order?) -> Action? {
  action = match try order {
    :act(:eat(_)) => return none
    :act(asked) => asked
    :yes => Action.eat(try session.diner)
    else => return none
  }

  if is_legal(session.game.board, :player, action) { action } else { none }
}

pub fn Session.respond(edit self, line: Str) -> Text {
  require not @is_finished()

  spec was = old self
  spec order = order_in(line)
  spec committed = commitment(was, order)
  spec restored = if order == :undo { game_to_restore(was) } else { none }

  // Turns: a legal action is carried out, and is then the one to take back. Any other line costs
  // nothing, unless it's an undo that works. Only quitting stops a game early.
  claim if committed is some(action) {
    played_a_round(was.game, action, @game) and @earlier == was.game
  }

  claim if committed is none and restored is none { @game == was.game and @earlier == was.earlier }
  claim if @game != was.game { result.ends_with(narration.situation(@game)) }
  claim @is_finished() == (@game.is_over() or order == :quit)

  // The computer: its answer is always its own turn, with all that's proved of that, at the game's
  // level. Straight after a pass, it only shoves a shrimp that `threats` gives 1 turn.
  claim if committed is not none and was.game.turns_left > 1 { computer.take_turn called }
  claim before opponent.choose(_, used) { used == old @level }
  claim if order == :act(:pass) { only_the_exposed_moved(was.game.board, @game.board) }

  // Meals: a shrimp is the diner just when the line asked for a meal that it may eat, and the reply
  // is then its warning. Only the diner can grow, and a yes always grows it as the warning said.
  claim @diner == legal_diner(was.game.board, order)
  claim if @diner is some(one) { result == meal_warning(@game.board, @game.turns_left, one) }
  claim only_the_diner_grew(was, @game.board)
  claim if order == :yes and was.diner is some(one) { was_fed(was.game.board, one, @game.board) }

  // Undo: it brings back and shows the whole game, and leaves no order to take back.
  claim if restored is some(game) {
    @game == game
      and @earlier is none
      and result == "Your last order is taken back.\n" + narration.situation(game)
  }

  claim if order == :undo and was.earlier is none { result == "There's no order to take back." }

  // Questions: each count of turns is of the game as it stands.
  claim if order == :plan { result == plan_report(@game) }
  claim if order == :threats { result == threat_report(@game.board, @game.turns_left) }
  claim if order is some(:route(one, to)) {
    result == route_report(@game.board, @game.turns_left, one, to)
  }

  // Only the very next line can accept a meal, so its warning can't go out of date.
  diner = @diner.take()
  understood = orders.parse(line) catch misread { return misread.message }
  match understood {
    :act(:eat(shrimp)) => @offer_meal(shrimp)
    :act(action) => @play(action)
    :yes if diner is some(shrimp) => @play(:eat(shrimp))
    :no if diner is some(shrimp) => "{shrimp.label} leaves it. Your order?"
    :yes | :no => "There's no question to answer. To be offered a meal, try \"pip eat\"."
    :undo => @undo()
    :inspect(shrimp) => about_shrimp(@game.board, shrimp)
    :route(shrimp, to) => route_report(@game.board, @game.turns_left, shrimp, to)
    :plan => plan_report(@game)
    :threats => threat_report(@game.board, @game.turns_left)
    :reach => reach_by_size(@game.board.sponge)
    :map => narration.situation(@game)
    :help => manual.help
    :rules => manual.rules
    :quit => {
      @has_quit = true
      "You leave the sponge."
    }
  }
}
