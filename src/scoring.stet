// Who holds each chamber, and what that's worth.
import ./board { Board }
import ./shrimp { Shrimp, Team }
import ./sponge { Chamber, chamber_count }

pub type Worth = Int where 1 <= it <= 9
pub type Worths = [Worth; chamber_count]

// Returns the sum of the sizes of the team's two largest shrimp in the chamber, or 0 if it has no
// pair there.
pub fn pair_weight(board: Board, team: Team, chamber: Chamber) -> Int {
  claim (result > 0) == has_pair(board, team, chamber)
  claim result >= 0

  var largest = 0, second = 0
  for one in Shrimp.all {
    if one.team != team or board.chamber_of(one) != chamber { continue }
    size = board.size_of(one)
    second = max(second, min(largest, size))
    largest = max(largest, size)
  }

  if second == 0 { 0 } else { largest + second }
}

spec fn has_pair(board: Board, team: Team, chamber: Chamber) -> Bool {
  Shrimp.all.count(one => one.team == team and board.chamber_of(one) == chamber) >= 2
}

// A team holds a chamber if it has the only pair there, or the heavier one.
pub fn holds(board: Board, team: Team, chamber: Chamber) -> Bool {
  claim if result { has_pair(board, team, chamber) }
  claim if has_pair(board, team, chamber) and not has_pair(board, team.rival(), chamber) { result }

  pair_weight(board, team, chamber) > pair_weight(board, team.rival(), chamber)
}

pub fn points(board: Board, worths: Worths, team: Team, chamber: Chamber) -> Int {
  if holds(board, team, chamber) { worths[Int(chamber)] } else { 0 }
}

pub fn score(board: Board, worths: Worths, team: Team) -> Int {
  Chamber.all.sum(chamber => points(board, worths, team, chamber))
}

pub proof fn a_chamber_scores_for_at_most_one_team(board: Board, worths: Worths, chamber: Chamber) {
  claim points(board, worths, :player, chamber) == 0
    or points(board, worths, :computer, chamber) == 0
}
