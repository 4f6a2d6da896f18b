// Who holds each chamber, and what that's worth.
import ./board { Board }
import ./shrimp { Shrimp, Team }
import ./sponge { Chamber, chamber_count }

pub type Worth = Int where 1 <= it <= 9
pub type Worths = [Worth; chamber_count]

// Returns the sum of the sizes of the team's two largest shrimp in the chamber, or 0 if it has no
// pair there.
pub fn pair_weight(board: Board, team: Team, chamber: Chamber) -> Int {
  // It's the weight of a pair that's there, and no pair there weighs more.
  claim result == 0 or any one: Shrimp {
    any other: Shrimp {
      is_pair(board, team, chamber, one, other) and result == weight(board, one, other)
    }
  }

  claim every one: Shrimp {
    every other: Shrimp {
      if is_pair(board, team, chamber, one, other) { weight(board, one, other) <= result }
    }
  }

  // Every other claim here trusts is_pair. This one counts heads without it, so that a slip there
  // can't let a lone shrimp score, or leave a real pair out.
  claim (result > 0) == has_pair(board, team, chamber)

  var largest = 0, second = 0
  for one in Shrimp.all {
    if one.team != team or board.chamber_of(one) != chamber { continue }
    size = board.size_of(one)
    second = max(second, min(largest, size))
    largest = max(largest, size)
  }

  if second == 0 { 0 } else { largest + second }
}

spec fn has_pair(board: Board, team: Team, chamber: Chamber) -> Bool {
  Shrimp.all.count(one => one.team == team and board.chamber_of(one) == chamber) >= 2
}

spec fn is_pair(board: Board, team: Team, chamber: Chamber, one: Shrimp, other: Shrimp) -> Bool {
  one != other
    and one.team == team
    and other.team == team
    and board.chamber_of(one) == chamber
    and board.chamber_of(other) == chamber
}

spec fn weight(board: Board, one: Shrimp, other: Shrimp) -> Int {
  board.size_of(one) + board.size_of(other)
}

// Whether the team has a pair in the chamber that outweighs every pair that its rival has there.
pub spec fn has_heavier_pair(board: Board, team: Team, chamber: Chamber) -> Bool {
  opaque

  any one: Shrimp {
    any other: Shrimp {
      is_pair(board, team, chamber, one, other) and every rival: Shrimp {
        every partner: Shrimp {
          if is_pair(board, team.rival(), chamber, rival, partner) {
            weight(board, rival, partner) < weight(board, one, other)
          }
        }
      }
    }
  }
}

// A team holds a chamber if it has the only pair there, or the heavier one.
pub fn holds(board: Board, team: Team, chamber: Chamber) -> Bool {
  claim result == has_heavier_pair(board, team, chamber)

  pair_weight(board, team, chamber) > pair_weight(board, team.rival(), chamber)
}

// The worth of each chamber where the team has the heavier pair, counted once.
pub spec fn total(board: Board, worths: Worths, team: Team) -> Int {
  Chamber.all.sum(chamber => {
    if has_heavier_pair(board, team, chamber) { worths[Int(chamber)] } else { 0 }
  })
}

pub fn score(board: Board, worths: Worths, team: Team) -> Int {
  claim result == total(board, worths, team)

  Chamber.all.sum(chamber => if holds(board, team, chamber) { worths[Int(chamber)] } else { 0 })
}

// Each chamber scores for at most one team. Every chamber is worth something, so one that was in
// both totals would make their sum too large.
pub proof fn the_totals_share_no_chamber(board: Board, worths: Worths) {
  claim total(board, worths, :player) + total(board, worths, :computer)
    == Chamber.all.sum(chamber => if is_held(board, chamber) { worths[Int(chamber)] } else { 0 })

  prove every chamber: Chamber {
    not (has_heavier_pair(board, :player, chamber) and has_heavier_pair(board, :computer, chamber))
  }
}

spec fn is_held(board: Board, chamber: Chamber) -> Bool {
  has_heavier_pair(board, :player, chamber) or has_heavier_pair(board, :computer, chamber)
}
