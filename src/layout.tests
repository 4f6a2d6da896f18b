test "neither team gets better openings or more food" (seed: u32) {
  var rng = random.new(seed)
  board = deal_board(edit rng)
  expect opposite(home(:player)) == home(:computer)
  expect Chamber.all.count(chamber => board.food_in(chamber) == :crumb) == 8
  for one in Chamber.all {
    expect board.food_in(one) == board.food_in(opposite(one))
    for other in Chamber.all {
      expect board.sponge.width(one, other) == board.sponge.width(opposite(one), opposite(other))
    }
  }
}

test "every shrimp starts able to go anywhere, and its first meal costs something" (seed: u32) {
  var rng = random.new(seed)
  board = deal_board(edit rng)
  for one in Shrimp.all {
    from = board.chamber_of(one)
    expect reach.region(board.sponge, board.size_of(one), from).chambers().size == 15
    expect not reach.lost_by_growing(board.sponge, from, 1, 2).is_empty()
  }
}

test "both sides have the same points to find" (seed: u32) {
  var rng = random.new(seed)
  worths = deal_worths(edit rng)
  expect near_half.map(chamber => worths[Int(chamber)]).sorted() == [1, 2, 3, 4, 5, 6]
  expect near_half.map(chamber => worths[Int(opposite(chamber))]).sorted() == [1, 2, 3, 4, 5, 6]
  expect [Chamber.f, Chamber.h, Chamber.j].map(chamber => worths[Int(chamber)]) == [1, 7, 1]
}
