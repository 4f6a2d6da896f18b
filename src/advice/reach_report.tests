import ../fixtures { board_with, small_sponge }

test "a shrimp's swims leave out a guarded chamber, and its reach doesn't" {
  expected = """
    Pip is size 3, in A.
      One swim away:      F
      In reach at size 3: A B F
      In reach at size 4: A F
      In reach at size 5: A
    """
  expect about_shrimp(board_with([(:pip, :a, 3), (:vex, :b, 4)]), :pip) == expected
}

test "the sponge falls into smaller parts at each size" {
  text = reach_by_size(small_sponge())
  expect text.lines()[2..] == [
    "  Size 2: [A B C D E F G H I J]",
    "  Size 3: [A B F] [D E] [G H I]",
    "  Size 4: [A F] [D E]",
    "  Size 5: too big for every door",
  ]
}
