// Grows a new sponge. Its openings and food look the same from both teams' homes.
import random { Rng }
import ./board { Board }
import ./reach
import ./scoring { Worth, Worths }
import ./shrimp { Body, Shrimp, Team, shrimp_count }
import ./sponge { Chamber, Sponge, Width, chamber_count }

// The chamber in the middle, which both teams know is the richest.
pub const heart = Chamber.h
const heart_worth = 7
const home_worth = 1

// The chambers on the player's side, apart from its home. Their opposites are on the computer's.
const near_half: [Chamber; 6] = [:a, :b, :c, :g, :k, :l]

// What's dealt to each half of the sponge.
const dealt_widths: [Width; 11] = [0, 1, 1, 1, 2, 2, 2, 3, 3, 3, 4]
const dealt_worths: [Worth; 6] = [1, 2, 3, 4, 5, 6]
const dealt_crumbs = 4

pub table home(team: Team) -> Chamber {
  :player   => :f
  :computer => :j
}

// Returns where a chamber would be if the sponge were given half a turn.
fn opposite(chamber: Chamber) -> Chamber { Chamber.all[chamber_count - 1 - Int(chamber)] }

// Returns one wall from each pair of opposite walls.
fn half_of_the_walls() -> List<(Chamber, Chamber)> {
  var walls = List<(Chamber, Chamber)>()
  for at, one in Chamber.all {
    for other in Chamber.all[at..] {
      if one.is_beside(other) and not walls.has((opposite(other), opposite(one))) {
        walls.push((one, other))
      }
    }
  }

  walls
}

fn deal_openings(edit rng: Rng) -> Sponge {
  var sponge = Sponge(), widths = dealt_widths
  rng.shuffle(edit widths)
  for at, (one, other) in half_of_the_walls() {
    sponge.open(one, other, widths[at])
    sponge.open(opposite(one), opposite(other), widths[at])
  }

  sponge
}

// A scout has to be able to go everywhere. A first meal should cost something, but not the heart,
// and a second should cost more, while leaving a shrimp in the heart some room to move.
fn is_worth_playing(sponge: Sponge) -> Bool {
  scout = reach.region(sponge, 1, heart).chambers()
  fed = reach.region(sponge, 2, heart).chambers()
  champion = reach.region(sponge, 3, heart).chambers()
  scout.size == chamber_count
    and fed.has(home(:player))
    and 1 < champion.size < fed.size < scout.size
}

pub fn deal_board(edit rng: Rng) -> Board {
  var sponge = deal_openings(edit rng)
  while not is_worth_playing(sponge) { sponge = deal_openings(edit rng) }

  var bodies = [Body { chamber: heart }; shrimp_count]
  for at, one in Shrimp.all { bodies[at].chamber = home(one.team) }

  var board = Board(sponge, bodies)
  for chamber in rng.sample(near_half, dealt_crumbs) {
    board.put_food(chamber, :crumb)
    board.put_food(opposite(chamber), :crumb)
  }

  board
}

// Each home has the same worths on its side, but shuffled apart, so that scouting one side doesn't
// give away the other.
pub fn deal_worths(edit rng: Rng) -> Worths {
  var worths: Worths = [home_worth; chamber_count], near = dealt_worths, far = dealt_worths
  rng.shuffle(edit near)
  rng.shuffle(edit far)
  for at, chamber in near_half {
    worths[Int(chamber)] = near[at]
    worths[Int(opposite(chamber))] = far[at]
  }

  worths[Int(heart)] = heart_worth
  worths
}
