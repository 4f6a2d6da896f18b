// These tests run the real main on a simulated machine.
import server/scenarios { run_command }

fn with_game(scene: fn()) { scenarios.run(main, autostart: false, scene) }

test "a player who only passes loses, and lines after the end are ignored" with scenarios {
  with_game(() => {
    run = run_command("--seed 1 --level easy", input: "pass\n".repeat(20))
    expect (run.exit_code, run.stderr) == (0, "")
    expect run.stdout.count("You: pass.\n") == 16
    expect run.stdout.contains("The game is over. The computer wins")
  })
}

test "quitting, or the end of the input, stops the game without a result" with scenarios {
  with_game(() => {
    ended = run_command("--seed 1 --level easy")
    quit = run_command("--seed 1 --level easy", input: "quit\npass\n")
    expect (ended.exit_code, quit.exit_code) == (0, 0)
    expect ended.stdout.ends_with("Round 1 of 16. Your order?\n")
    expect quit.stdout == ended.stdout + "You leave the sponge.\n"
  })
}

test "the README's meal is warned about before it's eaten" with scenarios {
  with_game(() => {
    asked = run_command("--seed 7", input: "pip k\npip eat\n").stdout
    warning = """
      Pip would grow from size 1 to 2, and can never shrink.
        Put out of reach: A B C D E F G H I J L M N O
        Pip would be shut in K for the rest of the game.
      Eat? (yes or no)
      """
    expect asked.ends_with("Round 2 of 16. Your order?\n{warning}\n")

    eaten = run_command("--seed 7", input: "pip k\npip eat\nyes\n").stdout
    expect eaten.starts_with("{asked}You: Pip eats in K, and grows to size 2.\n")
  })
}

test "the seed in the title replays a random game" with scenarios {
  with_game(() => {
    first = run_command("--level easy", input: "pass\n")
    seed = first.stdout.cut(',').0.words().last() else panic("there's no title")
    expect run_command("--level easy --seed {seed}", input: "pass\n") == first
  })
}

test "the game is played at the level that's asked for, and otherwise at normal" with scenarios {
  (options, level) = each(
    ("", Level.normal),
    ("--level easy", Level.easy),
    ("--level normal", Level.normal),
    ("--level hard", Level.hard),
  )
  with_game(() => {
    expect run_command("--seed 1 {options}").stdout
      .starts_with("TOO BIG FOR THE DOOR (seed 1, level {level.name})\n")
  })
}

test "a bad option is refused" with scenarios {
  with_game(() => {
    for options in ["--seed -1", "--seed 4294967296", "--level brutal"] {
      expect run_command(options).exit_code == 2
    }
  })
}

// Gives some orders at the normal level, and returns what's printed for the questions after them.
fn answers(seed: Int, orders: Str, questions: [Str]) -> List<Text> {
  earlier = run_command("--seed {seed}", input: orders).stdout
  whole = run_command("--seed {seed}", input: "{orders}{questions.join("\n")}\n").stdout
  added = whole.strip_prefix(earlier) else panic("the same orders gave another game")
  added.lines().map(line => "{line}")
}

// Pip tries B, and then the player passes until this round.
fn idle_until(round: Int) -> Text { "pip b\n" + "pass\n".repeat(round - 2) }

test "route lists the stops, or says why there are none" with scenarios {
  with_game(() => {
    expect answers(7, "", ["route pip d", "route p k", "route pip f", "route pip z"]) == [
      "Pip gets to D in 2 turns: A D.",
      "Pip gets to K in 1 turn: K.",
      "Pip is already there.",
      "There's no such chamber. They go from A to O.",
    ]
    expect answers(7, "pip k\n", ["route qiu g", "route xan l"])
      == ["Larger rivals block Qiu's way to G.", "XAN gets to L in 2 turns: H L."]
    expect answers(7, "pip k\npip eat\nyes\n", ["route pip f"])
      == ["Pip (size 2) is too big for every way to F."]
  })
}

test "in the last round, the player has one turn for a route, and the computer none"
    with scenarios {
  with_game(() => {
    expect answers(74, idle_until(16), ["route pip g", "route pip e", "route zed h"]) == [
      "Pip gets to G in 1 turn: G.",
      "Pip gets to E in 2 turns: B E. That's too late.",
      "ZED gets to H in 1 turn: H. That's too late.",
    ]
  })
}

test "a meal's warning marks what's in reach but blocked, or too far" with scenarios {
  with_game(() => {
    expect answers(74, idle_until(12), ["pip eat"]) == [
      "Pip would grow from size 1 to 3, and can never shrink.",
      "  Put out of reach: B C D E H I J K L M N O",
      "  Still in reach: A F G",
      "  Of those, blocked by rivals or too far for the turns left: A",
      "Eat? (yes or no)",
    ]
    expect answers(74, idle_until(16), ["pip eat"])[3]
      == "  Of those, blocked by rivals or too far for the turns left: A G"
  })
}

test "plan names each team's quickest pair, and calls off a waiting meal" with scenarios {
  with_game(() => {
    lines = answers(7, "pip k\npip eat\n", ["plan", "yes"])
    expect lines[..7] == [
      "Turns to hold each chamber, if the other team stays still:",
      "  H 7pt: you 2 (Pip Qiu), computer 2 (UMA XAN)",
      "  K 6pt: you 1 (Pip Qiu), computer 4 (UMA VEX)",
      "  L 4pt: you 2 (Pip Qiu), computer 4 (UMA XAN)",
      "  G 3pt: you can't, computer 1 (UMA XAN)",
      "  F 1pt: you 0 (Qiu Roo), computer 3 (UMA XAN)",
      "  A ?: you 2 (Qiu Roo), computer 3 (UMA XAN)",
    ]
    expect lines[16..] == ["There's no question to answer. To be offered a meal, try \"pip eat\"."]
    expect answers(7, "pip k\n", ["plan"]) == lines[..16]
  })
}

test "plan leaves out the chambers that nobody could hold in time" with scenarios {
  with_game(() => {
    expect answers(74, idle_until(16), ["plan"]) == [
      "Turns to hold each chamber, if the other team stays still:",
      "  H 7pt: you can't, computer 0 (UMA WUB)",
      "  F 1pt: you 0 (Pip Qiu), computer can't",
      "  L ?: you can't, computer 0 (VEX ZED)",
    ]
  })
}

test "threats names the rival that could shove soonest, if that's in time" with scenarios {
  with_game(() => {
    expect answers(7, "", ["threats"])
      == ["Pip Qiu Roo Sal Tam in F: XAN can shove in 2 turns, by eating."]
    expect answers(7, "pip k\n", ["threats"]) == [
      "Pip in K: UMA can shove in 4 turns, by eating.",
      "Qiu Roo Sal Tam in F: XAN can shove in 1 turn.",
    ]
    expect answers(7, "pip k\npip eat\nyes\n", ["threats"])
      == ["Qiu Roo Sal Tam in F: XAN can shove in 1 turn."]
    expect answers(74, idle_until(12), ["threats"])
      == ["Pip Qiu Roo Sal Tam in F: UMA can shove in 3 turns."]
    expect answers(74, idle_until(16), ["threats"])
      == ["No rival acting alone can shove your shrimp in time."]
  })
}
