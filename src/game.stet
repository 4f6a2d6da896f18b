// A whole game: whose turn it is, and what each team has scouted.
import random
import ./board { Action, Board, everybody_fitted, is_legal, nobody_shrank, was_carried_out }
import ./layout
import ./scoring { Worth, Worths }
import ./shrimp { Shrimp, Team }
import ./sponge { Chamber, chamber_count }

// In each round the computer takes one action, and then the player does.
pub const round_count = 16

// In these rounds the computer may also drop bait, just before the player's turn.
pub const bait_rounds = [4, 8, 12]

pub type Game {
  pub readonly board: Board,
  pub readonly turns_left: Size,  // This counts both teams' turns.
  worths: Worths,
  scouted: [[Bool; chamber_count]; Team.all.size],
}
  // A game can't get around the board's rules by replacing the board.
  claim every pub method {
    nobody_shrank(old @board, @board) and everybody_fitted(old @board, @board)
  }
  claim every pub method { @worths == old @worths }

// All that one team knows about a game. A worth that it hasn't scouted is none.
pub data View { board: Board, turns_left: Size, worths: [Worth?; chamber_count] }

// The guess for a chamber that hasn't been scouted, which is about the middle of the 1 to 6 that
// are dealt. Claims spell the number out, so that they don't change along with it.
const middling_worth = 3

pub fn View.guessed_worths(self) -> Worths {
  claim every at in 0..chamber_count { result[at] == (@worths[at] else 3) }

  var guesses: Worths = [middling_worth; chamber_count]
  for at, worth in @worths {
    if worth is some(known) { guesses[at] = known }
  }

  guesses
}

pub fn team_to_play(turns_left: Size) -> Team {
  if turns_left % 2 == 0 { :computer } else { :player }
}

// Returns how many of the turns that are left are this team's. The player has the last one.
pub table turns_for(team: Team, turns_left: Size) -> Size {
  :player   | _ => turns_left.ceil_div(2)
  :computer | _ => turns_left / 2
}

pub fn Game.new(board: Board, worths: Worths) -> Game {
  claim every team: Team {
    every chamber: Chamber {
      result.has_scouted(team, chamber) == (chamber == :h or is_in_sight(board, team, chamber))
    }
  }

  var known = [false; chamber_count]
  known[Int(layout.heart)] = true
  var game = Game { board, turns_left: 2 * round_count, worths, scouted: [known, known] }
  game.scout()
  game
}

pub fn Game.deal(seed: u32) -> Game {
  var rng = random.new(seed)
  board = layout.deal_board(edit rng)
  Game(board, layout.deal_worths(edit rng))
}

pub fn Game.is_over(self) -> Bool { @turns_left == 0 }
pub fn Game.to_play(self) -> Team { team_to_play(@turns_left) }
pub fn Game.round(self) -> Int { round_count + 1 - @turns_left.ceil_div(2) }

// Every shrimp sees its own chamber. A scout, which has never eaten, also peers through its
// openings.
pub fn sees(board: Board, shrimp: Shrimp, chamber: Chamber) -> Bool {
  from = board.chamber_of(shrimp)
  from == chamber or (board.size_of(shrimp) == 1 and board.sponge.admits(1, from, chamber))
}

// Whether one of the team is in the chamber, or is of size 1 and an opening away from it.
spec fn is_in_sight(board: Board, team: Team, chamber: Chamber) -> Bool {
  any one: Shrimp {
    from = board.chamber_of(one)
    one.team == team
      and (from == chamber or (board.size_of(one) == 1 and board.sponge.width(from, chamber) > 0))
  }
}

spec fn Game.has_scouted(self, team: Team, chamber: Chamber) -> Bool {
  @scouted[Int(team)][Int(chamber)]
}

// Each team knows what it knew before, and what it has in sight now, and no more.
spec fn scouted_fairly(was: Game, now: Game) -> Bool {
  every team: Team {
    every chamber: Chamber {
      now.has_scouted(team, chamber)
        == (was.has_scouted(team, chamber) or is_in_sight(now.board, team, chamber))
    }
  }
}

fn Game.scout(edit self) {
  claim scouted_fairly(old self, self)

  for team in Team.all { look_around(edit @scouted[Int(team)], @board, team) }
}

fn look_around(edit scouted: [Bool; chamber_count], board: Board, team: Team) {
  claim every chamber: Chamber {
    scouted[Int(chamber)] == ((old scouted)[Int(chamber)] or is_in_sight(board, team, chamber))
  }

  for at, chamber in Chamber.all {
    invariant every other: Chamber {
      scouted[Int(other)]
        == ((old scouted)[Int(other)] or (Int(other) < at and is_in_sight(board, team, other)))
    }

    if Shrimp.all.any(one => one.team == team and sees(board, one, chamber)) { scouted[at] = true }
  }
}

// Nothing stays hidden once the game is over.
pub fn Game.view(self, team: Team) -> View {
  claim result.board == @board and result.turns_left == @turns_left
  claim every chamber: Chamber {
    is_known = @turns_left == 0 or @has_scouted(team, chamber)
    result.worths[Int(chamber)] == if is_known { @worths[Int(chamber)] } else { none }
  }

  var worths: [Worth?; chamber_count] = [none; chamber_count]
  for at, worth in @worths {
    if @is_over() or @scouted[Int(team)][at] { worths[at] = worth }
  }

  View { board: @board, turns_left: @turns_left, worths }
}

pub fn Game.score(self, team: Team) -> Int {
  claim result == scoring.total(@board, @worths, team)

  scoring.score(@board, @worths, team)
}

// Takes an action for the team whose turn it is.
pub fn Game.play(edit self, action: Action) {
  require not @is_over()

  // A refused action doesn't use up the turn.
  claim if fails { self == old self }
  claim if succeeds { @turns_left == old @turns_left - 1 }

  // The same rules hold for both teams.
  claim succeeds == is_legal(old @board, (old self).to_play(), action)
  claim if succeeds { was_carried_out(old @board, action, @board) }
  claim if succeeds { @board == (old @board).after((old self).to_play(), action) }
  claim if succeeds { scouted_fairly(old self, self) }

  @board.play(@to_play(), action)
  @turns_left -= 1
  @scout()
}

// Bait has to land beside one of the player's shrimp, and none of the computer's, so the player has
// the first chance to eat it. If it's left, the computer can swim over and eat it like any other
// meal. It never replaces other food.
pub fn may_bait(board: Board, chamber: Chamber) -> Bool {
  claim result
    == (board.food_in(chamber) is none
      and any one: Shrimp { one.team == :player and board.chamber_of(one) == chamber }
      and every one: Shrimp {
        if one.team == :computer { board.chamber_of(one) != chamber }
      })

  present = Shrimp.all.filter(one => board.chamber_of(one) == chamber)
  board.food_in(chamber) is none
    and not present.is_empty()
    and present.all(one => one.team == :player)
}

pub fn Game.is_time_for_bait(self) -> Bool { @to_play() == :player and bait_rounds.has(@round()) }

pub spec fn with_feast(board: Board, chamber: Chamber) -> Board {
  var baited = board
  baited.put_food(chamber, :feast)
  baited
}

pub fn Game.drop_bait(edit self, chamber: Chamber) {
  // The first of these is checked as the game runs, even in tests and builds that skip the proofs.
  // The second never runs, but makes `stet prove` refuse a caller that could fail that check.
  require @is_time_for_bait() and may_bait(@board, chamber)
  proved require @is_time_for_bait() and may_bait(@board, chamber)

  claim self == Game { ..old self, board: with_feast(old @board, chamber) }

  @board.put_food(chamber, :feast)
}
