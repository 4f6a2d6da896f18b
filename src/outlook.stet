// How good a position looks to one team, in hundredths of a point. These are only rules of thumb,
// and nothing here decides what's allowed.
import ./atlas { Atlas }
import ./board { Board }
import ./game { View, sees, turns_for }
import ./scoring { Worths }
import ./shrimp { Shrimp, Team, shrimp_count }
import ./sponge { Chamber }

const point = 100
const turn_cost = 25         // For each turn that a pair needs to get to its chamber.
const scouting_bonus = 25    // For each unknown chamber that comes into sight.
const size_bonus = 4         // For each unit of size, for each turn that's left to use it.
const threatened_share = 45  // The percentage of a chamber that counts if a rival could take it.

pub type Outlook {
  pub readonly atlas: Atlas,
  pub readonly team: Team,
  worths: Worths,
  unknown: List<Chamber>,
}

pub fn Outlook.new(view: View, team: Team) -> Outlook {
  Outlook {
    atlas: Atlas(view.board.sponge),
    team,
    worths: view.guessed_worths(),
    unknown: Chamber.all.filter(chamber => view.worths[Int(chamber)] is none),
  }
}

// A shrimp that could be in a chamber after this many turns.
data Arrival { shrimp: Shrimp, turns: Int }

// A chamber that two shrimp could hold, and how much that chance is worth.
data Prospect { chamber: Chamber, pair: [Shrimp; 2], turns: Int, value: Int }

fn Outlook.turns_to_enter(self, board: Board, shrimp: Shrimp, chamber: Chamber) -> Int? {
  turns = try @atlas.turns_to_swim(board.size_of(shrimp), board.chamber_of(shrimp), chamber)
  if turns > 0 and board.is_guarded_against(shrimp, chamber) { none } else { turns }
}

// Whether a larger rival has the time to come to the chamber and shove this shrimp.
fn Outlook.is_threatened(
  self,
  board: Board,
  shrimp: Shrimp,
  chamber: Chamber,
  turns_left: Size,
) -> Bool {
  Shrimp.all.any(rival => {
    rival.team != shrimp.team
      and board.size_of(rival) > board.size_of(shrimp)
      and @turns_to_enter(board, rival, chamber) is some(turns)
      and max(turns, 1) <= turns_for(rival.team, turns_left)
  })
}

// Returns the two shrimp that could be in the chamber soonest, of those that an earlier prospect
// isn't using.
fn Outlook.nearest_pair(
  self,
  board: Board,
  team: Team,
  chamber: Chamber,
  earlier: Prospect?,
) -> (Arrival, Arrival)? {
  var first: Arrival? = none, second: Arrival? = none
  for shrimp in Shrimp.all {
    if shrimp.team != team or (earlier is some(prospect) and prospect.pair.has(shrimp)) { continue }
    turns = @turns_to_enter(board, shrimp, chamber) else continue
    if second is some(slower) and slower.turns <= turns { continue }
    second = Arrival { shrimp, turns }
    if not (first is some(faster) and faster.turns <= turns) { swap(edit first, edit second) }
  }

  (try first, try second)
}

fn Outlook.prospect_in(
  self,
  board: Board,
  team: Team,
  chamber: Chamber,
  turns_left: Size,
  earlier: Prospect?,
) -> Prospect? {
  if earlier?.chamber == chamber { return none }
  (first, second) = try @nearest_pair(board, team, chamber, earlier)
  pair = [first.shrimp, second.shrimp]
  turns = first.turns + second.turns
  if turns + (earlier?.turns else 0) > turns_for(team, turns_left) { return none }

  weight =
    max(board.size_of(pair[0]) + board.size_of(pair[1]), scoring.pair_weight(board, team, chamber))
  if weight <= scoring.pair_weight(board, team.rival(), chamber) { return none }

  is_threatened = pair.any(shrimp => @is_threatened(board, shrimp, chamber, turns_left))
  share = if is_threatened { threatened_share } else { point }
  Prospect { chamber, pair, turns, value: @worths[Int(chamber)] * share - turns * turn_cost }
}

fn Outlook.best_prospect(
  self,
  board: Board,
  team: Team,
  turns_left: Size,
  earlier: Prospect?,
) -> Prospect? {
  prospects =
    Chamber.all.filter_map(chamber => @prospect_in(board, team, chamber, turns_left, earlier))
  prospects.max_by(prospect => prospect.value)
}

// A team of five can hold two chambers, so this adds up its best prospect and the best that's left.
fn Outlook.rate_team(self, board: Board, team: Team, turns_left: Size) -> Int {
  first = @best_prospect(board, team, turns_left, none)
  second = @best_prospect(board, team, turns_left, first)
  bulk = Shrimp.all.sum(one => if one.team == team { board.size_of(one) } else { 0 })
  (first?.value else 0) + (second?.value else 0) + bulk * size_bonus * turns_left / 2
}

pub fn Outlook.rate(self, board: Board, turns_left: Size) -> Int {
  rival = @team.rival()
  if turns_left == 0 {
    return point * (scoring.score(board, @worths, @team) - scoring.score(board, @worths, rival))
  }

  in_sight = @unknown.count(
    chamber => Shrimp.all.any(one => one.team == @team and sees(board, one, chamber))
  )
  @rate_team(board, @team, turns_left)
    - @rate_team(board, rival, turns_left)
    + in_sight * scouting_bonus
}
