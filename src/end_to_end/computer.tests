// The computer's actions and its bait.
import server/scenarios
import ./helpers { answers, cell, map_after, with_game }

test "the computer can eat its own bait" with scenarios {
  with_game(() => {
    orders = "qiu a\nqiu eat\nyes\npass\npass\n"
    expect cell(map_after(1163, orders), "F").contains("feast")
    expect answers(1163, orders, ["pass"])[1] == "Computer: WUB eats in F, and grows to size 3."
  })
}
