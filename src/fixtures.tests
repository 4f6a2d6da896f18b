// What several modules' tests start from.
import ./board { Board }
import ./shrimp { Body, Shrimp }
import ./sponge { BodySize, Chamber, Sponge, Width, chamber_count, columns }

//   A -3- B -2- C -1- D -4- E
//   4     2                 2
//   F -1- G -3- H -3- I -2- J      The bottom row is walled off.
pub fn small_sponge() -> Sponge {
  openings: List<(Chamber, Chamber, Width)> = [
    (:a, :b, 3),
    (:b, :c, 2),
    (:c, :d, 1),
    (:d, :e, 4),
    (:a, :f, 4),
    (:b, :g, 2),
    (:e, :j, 2),
    (:f, :g, 1),
    (:g, :h, 3),
    (:h, :i, 3),
    (:i, :j, 2),
  ]
  var built = Sponge()
  for (one, other, width) in openings { built.open(one, other, width) }
  built
}

// The longest way through a sponge, which passes through every chamber.
pub const snake: List<Chamber> = [:a, :b, :c, :d, :e, :j, :i, :h, :g, :f, :k, :l, :m, :n, :o]

// Its only openings are along the snake.
pub fn winding_sponge(width: Width) -> Sponge {
  var built = Sponge()
  for at in 1..snake.size { built.open(snake[at - 1], snake[at], width) }
  built
}

// Any sponge at all, as the widths in each chamber's east and south walls.
pub data Walls { east: [Width; chamber_count], south: [Width; chamber_count] }

pub fn Walls.sponge(self) -> Sponge {
  var built = Sponge()
  for at, chamber in Chamber.all {
    if chamber.column() < columns - 1 { built.open(chamber, Chamber.all[at + 1], @east[at]) }
    if Chamber.all.get(at + columns) is some(below) { built.open(chamber, below, @south[at]) }
  }

  built
}

// Puts these shrimp in the small sponge. The rest wait in the bottom row, where none has a partner.
pub fn board_with(placed: [(Shrimp, Chamber, BodySize)]) -> Board {
  var bodies = [Body { chamber: :k }; 10]
  for at in 0..10 { bodies[at].chamber = Chamber.all[10 + at % 5] }
  for (one, chamber, size) in placed { bodies[Int(one)] = Body { chamber, size } }
  Board(small_sponge(), bodies)
}
