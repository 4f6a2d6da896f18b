import ./board { Food }
import ./fixtures { Walls, board_with, small_sponge }
import ./scoring
import ./shrimp { Body }

// Both teams have time for a meal and then any route.
const early = 31

fn warning(chamber: Chamber, size: Int, food: Food) -> List<Text> {
  var board = board_with([(:pip, chamber, size)])
  board.put_food(chamber, food)
  meal_warning(board, early, :pip).lines().map(line => "{line.trim()}")
}

expect warning(:a, 1, :feast) == [
  "Pip would grow from size 1 to 3, and can never shrink.",
  "Put out of reach: C D E G H I J",
  "Still in reach: A B F",
  "Eat? (yes or no)",
]

expect warning(:a, 1, :crumb)[1] == "Put out of reach: none"
expect warning(:h, 3, :crumb)[2] == "Pip would be shut in H for the rest of the game."

test "the warning counts the grown shrimp's turns, after the one that the meal uses" {
  // At size 2, Pip is two swims from H and I, three from E and J, and four from D.
  var board = board_with([(:pip, :a, 1)])
  board.put_food(:a, :crumb)
  (turns_left, missed) = each((1, "B C D E F G H I J"), (3, "D E H I J"), (5, "D E J"), (7, "D"))
  expect meal_warning(board, turns_left, :pip).lines()[3..]
    == ["  Of those, blocked by rivals or too far for the turns left: {missed}", "Eat? (yes or no)"]
}

test "only a rival that's larger than the grown shrimp blocks it" {
  var board = board_with([(:pip, :g, 1), (:vex, :g, 5), (:wub, :h, 3), (:xan, :i, 4)])
  board.put_food(:g, :feast)
  expect meal_warning(board, early, :pip).lines()[2..4]
    == ["  Still in reach: G H I", "  Of those, blocked by rivals or too far for the turns left: I"]
}

// Finds where a shrimp can go by trying every swim, over and over.
fn explored(start: Board, shrimp: Shrimp) -> List<Chamber> {
  var found: List<Chamber> = [start.chamber_of(shrimp)], waiting: List<Board> = [start]
  while waiting.pop() is some(board) {
    for to in Chamber.all {
      if found.has(to) { continue }
      var next = board
      next.play(shrimp.team, :swim(shrimp, to)) catch _ { continue }
      found.push(to)
      waiting.push(next)
    }
  }

  found
}

fn spelled(chambers: [Chamber]) -> Text {
  chambers.map(chamber => "{"ABCDEFGHIJKLMNO".char_list()[Int(chamber)]}").sorted().join(" ")
}

type HungrySize = Int where 1 <= it <= 4

test "the printed letters are where the shrimp could swim before its meal, and can't after" (
  walls: Walls,
  chamber: Chamber,
  size: HungrySize,
  food: Food,
) {
  var board = Board(walls.sponge(), [Body { chamber, size }; 10])
  board.put_food(chamber, food)
  text = meal_warning(board, early, :pip)
  printed = text.lines()[1].words().list()

  before = explored(board, :pip)
  after = explored(board.after(:player, :eat(:pip)), :pip)
  for to in Chamber.all {
    expect printed.has(to.letter()) == (before.has(to) and not after.has(to))
  }
}

test "the whole warning is true of the shrimp that asked, wherever the others are" (
  walls: Walls,
  places: [Chamber; 10],
  shrimp: Shrimp,
  size: HungrySize,
  food: Food,
) {
  // The others are of size 1, so that none of them guards a chamber.
  var bodies = [Body { chamber: :a }; 10]
  for at, chamber in places { bodies[at].chamber = chamber }
  bodies[Int(shrimp)].size = size
  from = places[Int(shrimp)]
  var board = Board(walls.sponge(), bodies)
  board.put_food(from, food)

  fed = board.after(shrimp.team, :eat(shrimp))
  kept = explored(fed, shrimp)
  lost = explored(board, shrimp).filter(to => not kept.has(to))
  outcome = if kept.size == 1 {
    "{shrimp.label} would be shut in {spelled([from])} for the rest of the game."
  } else {
    "Still in reach: {spelled(kept)}"
  }

  expected = """
    {shrimp.label} would grow from size {size} to {fed.size_of(shrimp)}, and can never shrink.
      Put out of reach: {if lost.is_empty() { "none" } else { spelled(lost) }}
      {outcome}
    Eat? (yes or no)
    """
  expect meal_warning(board, early, shrimp) == expected
}

test "a shrimp's swims leave out a guarded chamber, and its reach doesn't" {
  expected = """
    Pip is size 3, in A.
      One swim away:      F
      In reach at size 3: A B F
      In reach at size 4: A F
      In reach at size 5: A
    """
  expect about_shrimp(board_with([(:pip, :a, 3), (:vex, :b, 4)]), :pip) == expected
}

test "the sponge falls into smaller parts at each size" {
  text = reach_by_size(small_sponge())
  expect text.lines()[2..] == [
    "  Size 2: [A B C D E F G H I J]",
    "  Size 3: [A B F] [D E] [G H I]",
    "  Size 4: [A F] [D E]",
    "  Size 5: too big for every door",
  ]
}

test "the plan gives known worths first, highest first, and otherwise goes by letter" {
  // The player has scouted A, F and H. The worths of B and I would come first if they were known.
  var worths: scoring.Worths = [4; 15]
  worths[Int(Chamber.f)] = each(3, 4)
  worths[Int(Chamber.h)] = 5
  worths[Int(Chamber.b)] = 8
  worths[Int(Chamber.i)] = 9
  board = board_with([(:pip, :a, 3), (:qiu, :f, 3), (:vex, :h, 3), (:uma, :i, 3)])
  expect plan(Game(board, worths)).lines()[1..] == [
    "  H 5pt: you can't, computer 1 (UMA VEX)",
    "  A 4pt: you 1 (Pip Qiu), computer can't",
    "  F {worths[Int(Chamber.f)]}pt: you 1 (Pip Qiu), computer can't",
    "  B ?: you 3 (Pip Qiu), computer can't",
    "  G ?: you can't, computer 3 (UMA VEX)",
    "  I ?: you can't, computer 1 (UMA VEX)",
  ]
}

expect plan(Game(board_with([]), [4; 15]))
  == "Turns to hold each chamber by swimming alone, if the other team stays still:\n  none"

test "a threat is by eating just when the rival isn't larger yet, and each size has its own line" {
  // VEX is larger than Pip and Sal already, though it has to eat before it can stop beside Qiu.
  var board =
    board_with([(:pip, :g, 1), (:qiu, :g, 3), (:roo, :i, 2), (:sal, :g, 1), (:vex, :h, 2)])
  board.put_food(:h, :feast)
  expect threat_report(board, early) == "No rival acting alone can shove your shrimp in time."

  board.put_food(:h, :crumb)
  board.put_food(:g, :crumb)
  expect threat_report(board, early).lines() == [
    "Pip Sal in G: VEX can shove in 2 turns.",
    "Qiu in G: VEX can shove in 4 turns, by eating.",
    "Roo in I: VEX can shove in 2 turns, by eating.",
  ]
}
