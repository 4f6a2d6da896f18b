// Asking for a meal, and the warning that comes before it.
import server/scenarios { run_command }
import ./helpers { answers, idle_until, with_game }

test "the README's meal is warned about before it's eaten" with scenarios {
  with_game(() => {
    asked = run_command("--seed 7", input: "pip k\npip eat\n").stdout
    warning = """
      Pip would grow from size 1 to 2, and can never shrink.
        Put out of reach: A B C D E F G H I J L M N O
        Pip would be shut in K for the rest of the game.
      Eat? (yes or no)
      """
    expect asked.ends_with("Round 2 of 16. Your order?\n{warning}\n")

    eaten = run_command("--seed 7", input: "pip k\npip eat\nyes\n").stdout
    expect eaten.starts_with("{asked}You: Pip eats in K, and grows to size 2.\n")
  })
}

test "a meal's warning marks what's in reach but blocked, or too far" with scenarios {
  with_game(() => {
    expect answers(74, idle_until(12), ["pip eat"]) == [
      "Pip would grow from size 1 to 3, and can never shrink.",
      "  Put out of reach: B C D E H I J K L M N O",
      "  Still in reach: A F G",
      "  Of those, blocked by rivals or too far for the turns left: A",
      "Eat? (yes or no)",
    ]
    expect answers(74, idle_until(16), ["pip eat"])[3]
      == "  Of those, blocked by rivals or too far for the turns left: A G"
  })
}

test "pip e is a swim, even beside a crumb, and the computer's meal makes it final" with scenarios {
  with_game(() => {
    expect answers(6, "pip c\n", ["pip e"])[..2]
      == ["You: Pip swims from C to E.", "Computer: XAN eats in C, and grows to size 2."]
    expect answers(6, "pip c\npip e\n", ["undo"])
      == ["That order can't be taken back: XAN has eaten, and can never shrink."]
  })
}
