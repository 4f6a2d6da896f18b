import ../board { Food }
import ../fixtures { Walls, board_with }
import ../shrimp { Body }

// Both teams have time for a meal and then any route.
const early = 31

fn warning(chamber: Chamber, size: Int, food: Food) -> List<Text> {
  var board = board_with([(:pip, chamber, size)])
  board.put_food(chamber, food)
  meal_warning(board, early, :pip).lines().map(line => "{line.trim()}")
}

expect warning(:a, 1, :feast) == [
  "Pip would grow from size 1 to 3, and can never shrink.",
  "Put out of reach: C D E G H I J",
  "Still in reach: A B F",
  "Eat? (yes or no)",
]

expect warning(:a, 1, :crumb)[1] == "Put out of reach: none"
expect warning(:h, 3, :crumb)[2] == "Pip would be shut in H for the rest of the game."

test "the warning counts the grown shrimp's turns, after the one that the meal uses" {
  // At size 2, Pip is two swims from H and I, three from E and J, and four from D.
  var board = board_with([(:pip, :a, 1)])
  board.put_food(:a, :crumb)
  (turns_left, missed) = each((1, "B C D E F G H I J"), (3, "D E H I J"), (5, "D E J"), (7, "D"))
  expect meal_warning(board, turns_left, :pip).lines()[3..]
    == ["  Of those, blocked by rivals or too far for the turns left: {missed}", "Eat? (yes or no)"]
}

test "only a rival that's larger than the grown shrimp blocks it" {
  var board = board_with([(:pip, :g, 1), (:vex, :g, 5), (:wub, :h, 3), (:xan, :i, 4)])
  board.put_food(:g, :feast)
  expect meal_warning(board, early, :pip).lines()[2..4]
    == ["  Still in reach: G H I", "  Of those, blocked by rivals or too far for the turns left: I"]
}

// Finds where a shrimp can go by trying every swim, over and over.
fn explored(start: Board, shrimp: Shrimp) -> List<Chamber> {
  var found: List<Chamber> = [start.chamber_of(shrimp)], waiting: List<Board> = [start]
  while waiting.pop() is some(board) {
    for to in Chamber.all {
      if found.has(to) { continue }
      var next = board
      next.play(shrimp.team, :swim(shrimp, to)) catch _ { continue }
      found.push(to)
      waiting.push(next)
    }
  }

  found
}

fn spelled(chambers: [Chamber]) -> Text {
  chambers.map(chamber => "{"ABCDEFGHIJKLMNO".char_list()[Int(chamber)]}").sorted().join(" ")
}

type HungrySize = Int where 1 <= it <= 4

test "the whole warning is true of the shrimp that asked, wherever the others are" (
  walls: Walls,
  scattered: [Body; 10],
  is_crowded: Bool,
  shrimp: Shrimp,
  size: HungrySize,
  food: Food,
) {
  // None of the others is larger, so that none guards a chamber. In a crowd, they're all beside the
  // shrimp and of its size.
  from = scattered[Int(shrimp)].chamber
  var bodies = [Body { chamber: from, size }; 10]
  for at, other in scattered {
    if is_crowded or at == Int(shrimp) { continue }
    bodies[at] = Body { chamber: other.chamber, size: min(other.size, size) }
  }

  var board = Board(walls.sponge(), bodies)
  board.put_food(from, food)

  fed = board.after(shrimp.team, :eat(shrimp))
  kept = explored(fed, shrimp)
  lost = explored(board, shrimp).filter(to => not kept.has(to))
  outcome = if kept.size == 1 {
    "{shrimp.label} would be shut in {spelled([from])} for the rest of the game."
  } else {
    "Still in reach: {spelled(kept)}"
  }

  expected = """
    {shrimp.label} would grow from size {size} to {fed.size_of(shrimp)}, and can never shrink.
      Put out of reach: {if lost.is_empty() { "none" } else { spelled(lost) }}
      {outcome}
    Eat? (yes or no)
    """
  expect meal_warning(board, early, shrimp) == expected
}
