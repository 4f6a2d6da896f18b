// The computer's actions and its bait.
import server/scenarios { run_command }
import ./helpers { answers, cell, map_after, with_game }

test "at the easy level, the computer takes two chambers from an idle player, and then waits"
    with scenarios {
  with_game(() => {
    printed = run_command("--seed 12 --level easy", input: "pass\n".repeat(16)).stdout
    actions = printed.lines().filter_map(line => line.strip_prefix("Computer: "))
    expect actions[..5] == [
      "VEX swims from J to G.",
      "VEX swims from G to H.",
      "WUB swims from J to H.",
      "XAN swims from J to I.",
      "UMA swims from J to I.",
    ]
    expect actions[5..] == List.filled(11, "pass.")
    expect printed.lines().last_items(2) == [
      "You hold F (1pt). The computer holds H (7pt) and I (6pt).",
      "The game is over. The computer wins, 13 to 1.",
    ]
  })
}

test "the computer can eat its own bait" with scenarios {
  with_game(() => {
    orders = "qiu a\nqiu eat\nyes\npass\npass\n"
    expect cell(map_after(1163, orders), "F").contains("feast")
    expect answers(1163, orders, ["pass"])[1] == "Computer: WUB eats in F, and grows to size 3."
  })
}

test "of two shrimp that a feast would cost as much, the first is tempted" with scenarios {
  with_game(() => {
    // By the computer's guess, a feast would cost Tam, in A, just as much.
    expect answers(72, "tam a\nroo m\n", ["pass"])
      .has("The computer drops a feast in N, right under Roo's nose.")
  })
}

test "no bait drops while a rival is in the only chamber that suits, but it does later"
    with scenarios {
  with_game(() => {
    // Each of these is the text up to that round's question, so round 1 is at 0.
    printed = run_command("--seed 1", input: "pass\n".repeat(16)).stdout
    rounds = printed.split_text("Your order?").list()
    bait = "The computer drops a feast in F, right under Pip's nose."
    for at, round in rounds {
      expect round.lines().filter(line => line.contains("drops a feast"))
        == if at + 1 is 4 | 12 { [bait] } else { [] }
    }

    expect rounds[6].contains("Computer: XAN eats in F,")
    expect cell(map_after(1, "pass\n".repeat(7)), "F").contains("XAN")
  })
}
