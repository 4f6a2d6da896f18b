// Taking back an order.
import server/scenarios
import ./helpers { answers, cell, map_after, plan_heading, with_game }

const taken_back = "Your last order is taken back."
const nothing_to_undo = "There's no order to take back."

// Checks that `undo`, after the `kept` orders and then the `slip`, shows the map that `kept` alone
// leads to. Returns that map.
fn map_after_undo(seed: Int, kept: Str, slip: Str, undo: Str = "undo") -> Text {
  map = map_after(seed, kept)
  expect answers(seed, kept + slip, [undo]).join("\n") == "{taken_back}\n{map}"
  map
}

test "in round 1 there's no order to take back, and u is still UMA" with scenarios {
  with_game(() => {
    lines = answers(12, "", ["undo", "u", "map"])
    expect lines[..2] == [nothing_to_undo, "UMA is size 1, in J."]
    expect lines[1..] == answers(12, "", ["u", "map"])
    expect lines.last() == "Round 1 of 16. Your order?"
  })
}

test "undo takes back a slip, the computer's answer and what was scouted" with scenarios {
  with_game(() => {
    slipped = map_after(12, "pip b\n")
    expect ["B", "C", "H"].map(letter => cell(slipped, letter))
      == ["B 3pt crumb Pip:1", "C 5pt crumb", "H 7pt UMA:1"]

    map = map_after_undo(12, "", "pip b\n", undo: "UNDO")
    expect map.ends_with("\nRound 1 of 16. Your order?")
    expect cell(map, "F").contains("Pip") and cell(map, "J").contains("UMA")
    expect (cell(map, "B"), cell(map, "C")) == ("B ? crumb", "C ? crumb")

    expect answers(12, "pip b\nUNDO\n", ["pip g"])[1] == "Computer: VEX swims from G to H."
    expect cell(map_after(12, "pip b\nUNDO\npip g\n"), "C") == "C ? crumb"
  })
}

test "undo goes back one order only, and works again after another turn" with scenarios {
  with_game(() => {
    map = map_after_undo(12, "pip g\n", "qiu g\n")
    expect map.ends_with("\nRound 2 of 16. Your order?")
    expect cell(map, "F").contains("Qiu") and cell(map, "J").contains("WUB")
    expect ["B", "G", "H", "L"].map(letter => cell(map, letter))
      == ["B 3pt crumb", "G 4pt Pip:1", "H 7pt VEX:1", "L 1pt crumb"]

    lines = answers(12, "pip g\nqiu g\nundo\n", ["map", "undo"])
    expect lines.join("\n") == "{map}\n{nothing_to_undo}"

    orders = "pip g\nqiu g\nundo\nmap\nundo\n"
    expect answers(12, orders, ["pass"])[1] == "Computer: WUB swims from J to H."
    expect map_after_undo(12, orders, "pass\n") == map
  })
}

test "undo looks past questions, typos and refusals, and calls off a waiting meal" with scenarios {
  with_game(() => {
    lines = answers(12, "pip b\n", ["plan", "pip z", "qiu eat", "pip eat"])
    expect lines[0] == plan_heading
    expect lines[16..] == [
      "There's no such chamber. They go from A to O.",
      "There's nothing to eat in F.",
      "Pip would grow from size 1 to 2, and can never shrink.",
      "  Put out of reach: A O",
      "  Still in reach: B C D E F G H I J K L M N",
      "Eat? (yes or no)",
    ]

    orders = "pip b\nplan\npip z\nqiu eat\npip eat\n"
    expect map_after_undo(12, "", orders).ends_with("\nRound 1 of 16. Your order?")
    expect answers(12, "{orders}undo\n", ["yes"])
      == ["There's no question to answer. To be offered a meal, try \"pip eat\"."]
  })
}

test "undo takes back a shove and its bait, and the same order brings both again" with scenarios {
  with_game(() => {
    kept = "pip g\npass\n"
    shoved = map_after(6, "{kept}pass\n")
    expect cell(shoved, "B").ends_with("feast Pip:1") and cell(shoved, "C") == "C 1pt"

    map = map_after_undo(6, kept, "pass\n")
    expect map.ends_with("\nRound 3 of 16. Your order?")
    expect cell(map, "G").contains("Pip") and not cell(map, "B").contains("feast")
    expect cell(map, "C") == "C ? XAN:2"
    expect answers(6, "{kept}pass\nundo\n", ["pass"]) == answers(6, kept, ["pass"])
  })
}

test "undo keeps an earlier meal, and the bait can then drop somewhere else" with scenarios {
  with_game(() => {
    kept = "pip k\npip eat\nyes\n"
    slip = "pip shove vex h\n"
    shoved = map_after(12, kept + slip)
    expect cell(shoved, "H").contains("XAN") and cell(shoved, "G").contains("feast")

    map = map_after_undo(12, kept, slip)
    expect map.ends_with("\nRound 3 of 16. Your order?")
    expect (cell(map, "K"), cell(map, "G")) == ("K 6pt Pip:2", "G 4pt VEX:1")
    expect cell(map, "J").contains("XAN")
    expect answers(12, "{kept}{slip}undo\n", ["qiu g"])[1..3] == [
      "Computer: VEX swims from G to I.",
      "The computer drops a feast in K, right under Pip's nose.",
    ]
  })
}

test "undo works in the last round, but not after its order" with scenarios {
  with_game(() => {
    kept = "pip g\n" + "pass\n".repeat(13)
    map = map_after_undo(12, kept, "pass\n")
    expect map.ends_with("\nRound 15 of 16. Your order?") and cell(map, "E").contains("ZED")

    ending = answers(12, "{kept}pass\nundo\n", ["pass", "pass", "undo"])
    expect ending == answers(12, kept, ["pass", "pass"])
    expect ending.last() == "The game is over. The computer wins, 13 to 1."
  })
}
