test "neither team gets better openings or more food" (seed: u32) {
  var rng = random.new(seed)
  board = deal_board(edit rng)
  expect opposite(home(:player)) == home(:computer)
  expect Chamber.all.count(chamber => board.food_in(chamber) == :crumb) == 8
  for one in Chamber.all {
    expect board.food_in(one) == board.food_in(opposite(one))
    for other in Chamber.all {
      expect board.sponge.width(one, other) == board.sponge.width(opposite(one), opposite(other))
    }
  }
}

test "every shrimp starts able to go anywhere, and its first meal costs something" (seed: u32) {
  var rng = random.new(seed)
  board = deal_board(edit rng)
  for one in Shrimp.all {
    from = board.chamber_of(one)
    expect reach.region(board.sponge, board.size_of(one), from).chambers().size == 15
    expect not reach.lost_by_growing(board.sponge, from, 1, 2).is_empty()
  }
}

test "both sides have the same points to find" (seed: u32) {
  var rng = random.new(seed)
  worths = deal_worths(edit rng)
  expect near_half.map(chamber => worths[Int(chamber)]).sorted() == [1, 2, 3, 4, 5, 6]
  expect near_half.map(chamber => worths[Int(opposite(chamber))]).sorted() == [1, 2, 3, 4, 5, 6]
  expect [Chamber.f, Chamber.h, Chamber.j].map(chamber => worths[Int(chamber)]) == [1, 7, 1]
}

test "a shrimp of size 2 can get from either home to the heart, but not everywhere" {
  for seed in 0..200 {
    var rng = random.new(seed)
    sponge = deal_board(edit rng).sponge
    for from in [Chamber.f, Chamber.j] {
      fed = reach.region(sponge, 2, from)
      expect fed.has(:h) and fed.chambers().size < 15
    }
  }
}

test "each team starts at home, at size 1" (seed: u32) {
  var rng = random.new(seed)
  board = deal_board(edit rng)
  for one in Shrimp.all {
    expect board.chamber_of(one) == if one.team == :player { Chamber.f } else { Chamber.j }
    expect board.size_of(one) == 1
  }
}

test "a chamber's worth doesn't give away its opposite's" {
  var pairs = Set<(Chamber, Int, Int)>()
  for seed in 0..500 {
    var rng = random.new(seed)
    worths = deal_worths(edit rng)
    for chamber in near_half {
      pairs.add((chamber, worths[Int(chamber)], worths[Int(opposite(chamber))]))
    }
  }

  // Each of the six chambers has been seen with every worth, opposite every worth.
  expect pairs.size == 6 * 6 * 6
}
