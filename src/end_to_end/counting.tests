// The three orders that count turns: route, plan and threats.
import server/scenarios
import ./helpers { answers, idle_until, plan_heading, with_game }

test "route lists the stops, or says why there are none" with scenarios {
  with_game(() => {
    expect answers(7, "", ["route pip d", "route p k", "route pip f", "route pip z"]) == [
      "Pip gets to D in 2 turns: A D.",
      "Pip gets to K in 1 turn: K.",
      "Pip is already there.",
      "There's no such chamber. They go from A to O.",
    ]
    expect answers(7, "pip k\n", ["route qiu g", "route xan l"])
      == ["Larger rivals block Qiu's way to G.", "XAN gets to L in 2 turns: H L."]
    expect answers(7, "pip k\npip eat\nyes\n", ["route pip f"])
      == ["Pip (size 2) is too big for every way to F."]
  })
}

test "in the last round, the player has one turn for a route, and the computer none"
    with scenarios {
  with_game(() => {
    expect answers(74, idle_until(16), ["route pip g", "route pip e", "route zed h"]) == [
      "Pip gets to G in 1 turn: G.",
      "Pip gets to E in 2 turns: B E. That's too late.",
      "ZED gets to H in 1 turn: H. That's too late.",
    ]
  })
}

test "plan names each team's quickest pair, and calls off a waiting meal" with scenarios {
  with_game(() => {
    lines = answers(7, "pip k\npip eat\n", ["plan", "yes"])
    expect lines[..7] == [
      plan_heading,
      "  H 7pt: you 2 (Pip Qiu), computer 2 (UMA XAN)",
      "  K 6pt: you 1 (Pip Qiu), computer 4 (UMA VEX)",
      "  L 4pt: you 2 (Pip Qiu), computer 4 (UMA XAN)",
      "  G 3pt: you can't, computer 1 (UMA XAN)",
      "  F 1pt: you 0 (Qiu Roo), computer 3 (UMA XAN)",
      "  A ?: you 2 (Qiu Roo), computer 3 (UMA XAN)",
    ]
    expect lines[16..] == ["There's no question to answer. To be offered a meal, try \"pip eat\"."]
    expect answers(7, "pip k\n", ["plan"]) == lines[..16]
  })
}

test "plan leaves out the chambers that nobody could hold in time" with scenarios {
  with_game(() => {
    expect answers(74, idle_until(16), ["plan"]) == [
      plan_heading,
      "  H 7pt: you can't, computer 0 (UMA WUB)",
      "  F 1pt: you 0 (Pip Qiu), computer can't",
      "  L ?: you can't, computer 0 (VEX ZED)",
    ]
  })
}

test "plan says that it counts swims, when a shove would win a chamber" with scenarios {
  with_game(() => {
    orders = "pip g\nroo h\nqiu h\nroo g\ntam i\nroo eat\nyes\n"
    lines = answers(470, orders, ["plan", "roo shove uma g"])
    expect lines[..2] == [plan_heading, "  H 7pt: you can't, computer 0 (UMA VEX)"]
    expect lines.has("You hold H (7pt). The computer holds J (1pt).")
  })
}

test "plan says that it counts swims, when a shove would lose a chamber" with scenarios {
  with_game(() => {
    lines = answers(264, "sal h\nroo h\nqiu c\npip c\ntam i\nqiu eat\nyes\nqiu g\n", ["plan"])
    expect (lines[0], lines[1..].size) == (plan_heading, 15)
    expect lines[4] == "  G 5pt: you 0 (Qiu Roo), computer can't"
  })
}

test "plan says that it counts swims, when only a shove would break a tie" with scenarios {
  with_game(() => {
    orders = "roo h\ntam h\npip m\nsal m\nqiu eat\nyes\npip eat\nyes\npip shove xan g\n"
    lines = answers(11, orders, ["plan"])
    expect (lines[0], lines[1..].size) == (plan_heading, 14)
    expect lines[1] == "  A 6pt: you 2 (Qiu Roo), computer 2 (VEX WUB)"
    expect not lines.any(line => line.starts_with("  H "))
  })
}

test "threats names the rival that could shove soonest, if that's in time" with scenarios {
  with_game(() => {
    expect answers(7, "", ["threats"])
      == ["Pip Qiu Roo Sal Tam in F: XAN can shove in 2 turns, by eating."]
    expect answers(7, "pip k\n", ["threats"]) == [
      "Pip in K: UMA can shove in 4 turns, by eating.",
      "Qiu Roo Sal Tam in F: XAN can shove in 1 turn.",
    ]
    expect answers(7, "pip k\npip eat\nyes\n", ["threats"])
      == ["Qiu Roo Sal Tam in F: XAN can shove in 1 turn."]
    expect answers(74, idle_until(12), ["threats"])
      == ["Pip Qiu Roo Sal Tam in F: UMA can shove in 3 turns."]
    expect answers(74, idle_until(16), ["threats"])
      == ["No rival acting alone can shove your shrimp in time."]
  })
}

test "a threat depends on which crumbs the rival has eaten, as well as its place and size"
    with scenarios {
  with_game(() => {
    orders = "pass\nroo c\nroo eat\nyes\npass\ntam eat\nyes\n"
    expect answers(137, orders, ["threats"])
      == ["Pip Qiu Sal in F: VEX can shove in 6 turns, by eating."]
  })
}
