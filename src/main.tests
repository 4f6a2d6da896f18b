// These tests run the real main on a simulated machine.
import server/scenarios { run_command }

fn with_game(scene: fn()) { scenarios.run(main, autostart: false, scene) }

test "a player who only passes loses, and lines after the end are ignored" with scenarios {
  with_game(() => {
    run = run_command("--seed 1 --level easy", input: "pass\n".repeat(20))
    expect (run.exit_code, run.stderr) == (0, "")
    expect run.stdout.count("You: pass.\n") == 16
    expect run.stdout.contains("The game is over. The computer wins")
  })
}

test "quitting, or the end of the input, stops the game without a result" with scenarios {
  with_game(() => {
    ended = run_command("--seed 1 --level easy")
    quit = run_command("--seed 1 --level easy", input: "quit\npass\n")
    expect (ended.exit_code, quit.exit_code) == (0, 0)
    expect ended.stdout.ends_with("Round 1 of 16. Your order?\n")
    expect quit.stdout == ended.stdout + "You leave the sponge.\n"
  })
}

test "the README's meal is warned about before it's eaten" with scenarios {
  with_game(() => {
    asked = run_command("--seed 7", input: "pip k\npip eat\n").stdout
    warning = """
      Pip would grow from size 1 to 2, and can never shrink.
        Put out of reach: A B C D E F G H I J L M N O
        Pip would be shut in K for the rest of the game.
      Eat? (yes or no)
      """
    expect asked.ends_with("Round 2 of 16. Your order?\n{warning}\n")

    eaten = run_command("--seed 7", input: "pip k\npip eat\nyes\n").stdout
    expect eaten.starts_with("{asked}You: Pip eats in K, and grows to size 2.\n")
  })
}

test "the seed in the title replays a random game" with scenarios {
  with_game(() => {
    first = run_command("--level easy", input: "pass\n")
    seed = first.stdout.cut(',').0.words().last() else panic("there's no title")
    expect run_command("--level easy --seed {seed}", input: "pass\n") == first
  })
}

test "the game is played at the level that's asked for, and otherwise at normal" with scenarios {
  (options, level) = each(
    ("", Level.normal),
    ("--level easy", Level.easy),
    ("--level normal", Level.normal),
    ("--level hard", Level.hard),
  )
  with_game(() => {
    expect run_command("--seed 1 {options}").stdout
      .starts_with("TOO BIG FOR THE DOOR (seed 1, level {level.name})\n")
  })
}

test "a bad option is refused" with scenarios {
  with_game(() => {
    for options in ["--seed -1", "--seed 4294967296", "--level brutal"] {
      expect run_command(options).exit_code == 2
    }
  })
}

// Gives some orders at the normal level, and returns what's printed for the questions after them.
fn answers(seed: Int, orders: Str, questions: [Str]) -> List<Text> {
  earlier = run_command("--seed {seed}", input: orders).stdout
  whole = run_command("--seed {seed}", input: "{orders}{questions.join("\n")}\n").stdout
  added = whole.strip_prefix(earlier) else panic("the same orders gave another game")
  added.lines().map(line => "{line}")
}

// Pip tries B, and then the player passes until this round.
fn idle_until(round: Int) -> Text { "pip b\n" + "pass\n".repeat(round - 2) }

test "route lists the stops, or says why there are none" with scenarios {
  with_game(() => {
    expect answers(7, "", ["route pip d", "route p k", "route pip f", "route pip z"]) == [
      "Pip gets to D in 2 turns: A D.",
      "Pip gets to K in 1 turn: K.",
      "Pip is already there.",
      "There's no such chamber. They go from A to O.",
    ]
    expect answers(7, "pip k\n", ["route qiu g", "route xan l"])
      == ["Larger rivals block Qiu's way to G.", "XAN gets to L in 2 turns: H L."]
    expect answers(7, "pip k\npip eat\nyes\n", ["route pip f"])
      == ["Pip (size 2) is too big for every way to F."]
  })
}

test "in the last round, the player has one turn for a route, and the computer none"
    with scenarios {
  with_game(() => {
    expect answers(74, idle_until(16), ["route pip g", "route pip e", "route zed h"]) == [
      "Pip gets to G in 1 turn: G.",
      "Pip gets to E in 2 turns: B E. That's too late.",
      "ZED gets to H in 1 turn: H. That's too late.",
    ]
  })
}

test "a meal's warning marks what's in reach but blocked, or too far" with scenarios {
  with_game(() => {
    expect answers(74, idle_until(12), ["pip eat"]) == [
      "Pip would grow from size 1 to 3, and can never shrink.",
      "  Put out of reach: B C D E H I J K L M N O",
      "  Still in reach: A F G",
      "  Of those, blocked by rivals or too far for the turns left: A",
      "Eat? (yes or no)",
    ]
    expect answers(74, idle_until(16), ["pip eat"])[3]
      == "  Of those, blocked by rivals or too far for the turns left: A G"
  })
}

const plan_heading = "Turns to hold each chamber by swimming alone, if the other team stays still:"

test "plan names each team's quickest pair, and calls off a waiting meal" with scenarios {
  with_game(() => {
    lines = answers(7, "pip k\npip eat\n", ["plan", "yes"])
    expect lines[..7] == [
      plan_heading,
      "  H 7pt: you 2 (Pip Qiu), computer 2 (UMA XAN)",
      "  K 6pt: you 1 (Pip Qiu), computer 4 (UMA VEX)",
      "  L 4pt: you 2 (Pip Qiu), computer 4 (UMA XAN)",
      "  G 3pt: you can't, computer 1 (UMA XAN)",
      "  F 1pt: you 0 (Qiu Roo), computer 3 (UMA XAN)",
      "  A ?: you 2 (Qiu Roo), computer 3 (UMA XAN)",
    ]
    expect lines[16..] == ["There's no question to answer. To be offered a meal, try \"pip eat\"."]
    expect answers(7, "pip k\n", ["plan"]) == lines[..16]
  })
}

test "plan leaves out the chambers that nobody could hold in time" with scenarios {
  with_game(() => {
    expect answers(74, idle_until(16), ["plan"]) == [
      plan_heading,
      "  H 7pt: you can't, computer 0 (UMA WUB)",
      "  F 1pt: you 0 (Pip Qiu), computer can't",
      "  L ?: you can't, computer 0 (VEX ZED)",
    ]
  })
}

test "plan says that it counts swims, when a shove would win a chamber" with scenarios {
  with_game(() => {
    orders = "pip g\nroo h\nqiu h\nroo g\ntam i\nroo eat\nyes\n"
    lines = answers(470, orders, ["plan", "roo shove uma g"])
    expect lines[..2] == [plan_heading, "  H 7pt: you can't, computer 0 (UMA VEX)"]
    expect lines.has("You hold H (7pt). The computer holds J (1pt).")
  })
}

test "plan says that it counts swims, when a shove would lose a chamber" with scenarios {
  with_game(() => {
    lines = answers(264, "sal h\nroo h\nqiu c\npip c\ntam i\nqiu eat\nyes\nqiu g\n", ["plan"])
    expect (lines[0], lines[1..].size) == (plan_heading, 15)
    expect lines[4] == "  G 5pt: you 0 (Qiu Roo), computer can't"
  })
}

test "plan says that it counts swims, when only a shove would break a tie" with scenarios {
  with_game(() => {
    orders = "roo h\ntam h\npip m\nsal m\nqiu eat\nyes\npip eat\nyes\npip shove xan g\n"
    lines = answers(11, orders, ["plan"])
    expect (lines[0], lines[1..].size) == (plan_heading, 14)
    expect lines[1] == "  A 6pt: you 2 (Qiu Roo), computer 2 (VEX WUB)"
    expect not lines.any(line => line.starts_with("  H "))
  })
}

test "threats names the rival that could shove soonest, if that's in time" with scenarios {
  with_game(() => {
    expect answers(7, "", ["threats"])
      == ["Pip Qiu Roo Sal Tam in F: XAN can shove in 2 turns, by eating."]
    expect answers(7, "pip k\n", ["threats"]) == [
      "Pip in K: UMA can shove in 4 turns, by eating.",
      "Qiu Roo Sal Tam in F: XAN can shove in 1 turn.",
    ]
    expect answers(7, "pip k\npip eat\nyes\n", ["threats"])
      == ["Qiu Roo Sal Tam in F: XAN can shove in 1 turn."]
    expect answers(74, idle_until(12), ["threats"])
      == ["Pip Qiu Roo Sal Tam in F: UMA can shove in 3 turns."]
    expect answers(74, idle_until(16), ["threats"])
      == ["No rival acting alone can shove your shrimp in time."]
  })
}

const taken_back = "Your last order is taken back."
const nothing_to_undo = "There's no order to take back."

fn map_after(seed: Int, orders: Str) -> Text { answers(seed, orders, ["map"]).join("\n") }

// Checks that `undo`, after the `kept` orders and then the `slip`, shows the map that `kept` alone
// leads to. Returns that map.
fn map_after_undo(seed: Int, kept: Str, slip: Str, undo: Str = "undo") -> Text {
  map = map_after(seed, kept)
  expect answers(seed, kept + slip, [undo]).join("\n") == "{taken_back}\n{map}"
  map
}

// Returns what a map shows in one chamber.
fn cell(map: Str, letter: Str) -> Text {
  at = "ABCDEFGHIJKLMNO".bytes.find_bytes(letter) else panic("there's no such chamber")
  rows = map.lines().split_where(line => line.starts_with("+")).filter(row => not row.is_empty())
  left = 2 + 15 * (at % 5)
  rows[at / 5].map(line => line[left..left + 12]).join(" ").words().list().join(" ")
}

test "in round 1 there's no order to take back, and u is still UMA" with scenarios {
  with_game(() => {
    lines = answers(12, "", ["undo", "u", "map"])
    expect lines[..2] == [nothing_to_undo, "UMA is size 1, in J."]
    expect lines[1..] == answers(12, "", ["u", "map"])
    expect lines.last() == "Round 1 of 16. Your order?"
  })
}

test "undo takes back a slip, the computer's answer and what was scouted" with scenarios {
  with_game(() => {
    slipped = map_after(12, "pip b\n")
    expect ["B", "C", "H"].map(letter => cell(slipped, letter))
      == ["B 3pt crumb Pip:1", "C 5pt crumb", "H 7pt UMA:1"]

    map = map_after_undo(12, "", "pip b\n", undo: "UNDO")
    expect map.ends_with("\nRound 1 of 16. Your order?")
    expect cell(map, "F").contains("Pip") and cell(map, "J").contains("UMA")
    expect (cell(map, "B"), cell(map, "C")) == ("B ? crumb", "C ? crumb")

    expect answers(12, "pip b\nUNDO\n", ["pip g"])[1] == "Computer: VEX swims from G to H."
    expect cell(map_after(12, "pip b\nUNDO\npip g\n"), "C") == "C ? crumb"
  })
}

test "undo goes back one order only, and works again after another turn" with scenarios {
  with_game(() => {
    map = map_after_undo(12, "pip g\n", "qiu g\n")
    expect map.ends_with("\nRound 2 of 16. Your order?")
    expect cell(map, "F").contains("Qiu") and cell(map, "J").contains("WUB")
    expect ["B", "G", "H", "L"].map(letter => cell(map, letter))
      == ["B 3pt crumb", "G 4pt Pip:1", "H 7pt VEX:1", "L 1pt crumb"]

    lines = answers(12, "pip g\nqiu g\nundo\n", ["map", "undo"])
    expect lines.join("\n") == "{map}\n{nothing_to_undo}"

    orders = "pip g\nqiu g\nundo\nmap\nundo\n"
    expect answers(12, orders, ["pass"])[1] == "Computer: WUB swims from J to H."
    expect map_after_undo(12, orders, "pass\n") == map
  })
}

test "undo looks past questions, typos and refusals, and calls off a waiting meal" with scenarios {
  with_game(() => {
    lines = answers(12, "pip b\n", ["plan", "pip z", "qiu eat", "pip eat"])
    expect lines[0] == plan_heading
    expect lines[16..] == [
      "There's no such chamber. They go from A to O.",
      "There's nothing to eat in F.",
      "Pip would grow from size 1 to 2, and can never shrink.",
      "  Put out of reach: A O",
      "  Still in reach: B C D E F G H I J K L M N",
      "Eat? (yes or no)",
    ]

    orders = "pip b\nplan\npip z\nqiu eat\npip eat\n"
    expect map_after_undo(12, "", orders).ends_with("\nRound 1 of 16. Your order?")
    expect answers(12, "{orders}undo\n", ["yes"])
      == ["There's no question to answer. To be offered a meal, try \"pip eat\"."]
  })
}

test "undo takes back a shove and its bait, and the same order brings both again" with scenarios {
  with_game(() => {
    kept = "pip g\npass\n"
    shoved = map_after(6, "{kept}pass\n")
    expect cell(shoved, "B").ends_with("feast Pip:1") and cell(shoved, "C") == "C 1pt"

    map = map_after_undo(6, kept, "pass\n")
    expect map.ends_with("\nRound 3 of 16. Your order?")
    expect cell(map, "G").contains("Pip") and not cell(map, "B").contains("feast")
    expect cell(map, "C") == "C ? XAN:2"
    expect answers(6, "{kept}pass\nundo\n", ["pass"]) == answers(6, kept, ["pass"])
  })
}

test "undo keeps an earlier meal, and the bait can then drop somewhere else" with scenarios {
  with_game(() => {
    kept = "pip k\npip eat\nyes\n"
    slip = "pip shove vex h\n"
    shoved = map_after(12, kept + slip)
    expect cell(shoved, "H").contains("XAN") and cell(shoved, "G").contains("feast")

    map = map_after_undo(12, kept, slip)
    expect map.ends_with("\nRound 3 of 16. Your order?")
    expect (cell(map, "K"), cell(map, "G")) == ("K 6pt Pip:2", "G 4pt VEX:1")
    expect cell(map, "J").contains("XAN")
    expect answers(12, "{kept}{slip}undo\n", ["qiu g"])[1..3] == [
      "Computer: VEX swims from G to I.",
      "The computer drops a feast in K, right under Pip's nose.",
    ]
  })
}

test "undo works in the last round, but not after its order" with scenarios {
  with_game(() => {
    kept = "pip g\n" + "pass\n".repeat(13)
    map = map_after_undo(12, kept, "pass\n")
    expect map.ends_with("\nRound 15 of 16. Your order?") and cell(map, "E").contains("ZED")

    ending = answers(12, "{kept}pass\nundo\n", ["pass", "pass", "undo"])
    expect ending == answers(12, kept, ["pass", "pass"])
    expect ending.last() == "The game is over. The computer wins, 13 to 1."
  })
}

test "pip e is a swim, even beside a crumb, and the computer's meal makes it final" with scenarios {
  with_game(() => {
    expect answers(6, "pip c\n", ["pip e"])[..2]
      == ["You: Pip swims from C to E.", "Computer: XAN eats in C, and grows to size 2."]
    expect answers(6, "pip c\npip e\n", ["undo"])
      == ["That order can't be taken back: XAN has eaten, and can never shrink."]
  })
}

test "the computer can eat its own bait" with scenarios {
  with_game(() => {
    orders = "qiu a\nqiu eat\nyes\npass\npass\n"
    expect cell(map_after(1163, orders), "F").contains("feast")
    expect answers(1163, orders, ["pass"])[1] == "Computer: WUB eats in F, and grows to size 3."
  })
}
