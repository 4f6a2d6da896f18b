import ./fixtures { small_sponge, winding_sponge }

test "a shrimp fits an opening of its own size, and no narrower one" {
  expect region(small_sponge(), 3, :f).chambers() == [:a, :b, :f]
  expect region(small_sponge(), 4, :f).chambers() == [:a, :f]
  expect region(small_sponge(), 5, :f).chambers() == [:f]
}

test "each step passes one opening" {
  expect within(small_sponge(), 1, :f, 0).chambers() == [:f]
  expect within(small_sponge(), 1, :f, 1).chambers() == [:a, :f, :g]
  expect within(small_sponge(), 2, :f, 2).chambers() == [:a, :b, :f]
}

test "a chamber isn't lost while there's a long way round to it" {
  expect lost_by_growing(small_sponge(), :f, 1, 2) == []
}

test "a chamber that was already out of reach isn't lost again" {
  expect lost_by_growing(small_sponge(), :f, 2, 3) == [:c, :d, :e, :g, :h, :i, :j]
  expect lost_by_growing(small_sponge(), :f, 3, 4) == [:b]
}

test "the longest possible route is followed to its end" {
  winding = winding_sponge(2)
  expect region(winding, 2, :a).chambers().size == 15
  expect not within(winding, 2, :a, 13).has(:o)
}
