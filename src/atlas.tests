import ./fixtures { small_sponge }

test "the same trip takes longer as a shrimp grows, and then can't be made" {
  atlas = Atlas(small_sponge())
  expect sizes.map(size => atlas.turns_to_swim(size, :f, :i)) == [1, 3, none, none, none]
  expect atlas.turns_to_swim(5, :f, :f) == 0
}
