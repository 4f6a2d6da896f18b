import ./fixtures { board_with }

fn Game.known_to(self, team: Team) -> List<Chamber> {
  Chamber.all.filter(chamber => chamber.row() < 2 and @view(team).worths[Int(chamber)] is not none)
}

test "the teams take turns for 16 rounds, and the player has the last word" {
  var game = Game.deal(1)
  for round in 1..=16 {
    for team in [Team.computer, Team.player] {
      expect (game.round(), game.to_play(), game.is_over()) == (round, team, false)
      expect turns_for(:player, game.turns_left) == 17 - round
      expect turns_for(:computer, game.turns_left) == 16 - round + Int(team == :computer)
      game.play(:pass)
    }
  }

  expect game.is_over()
  expect game.view(:player).worths.all(worth => worth is not none)
}

test "a scout sees through its chamber's openings, and a larger shrimp doesn't" {
  game = Game(board_with([(:pip, :a, 1), (:vex, :e, 2)]), [3; 15])
  expect game.known_to(:player) == [:a, :b, :f, :h]
  expect game.known_to(:computer) == [:e, :h]
}

test "a team remembers what it has scouted, and doesn't share it" {
  var game = Game(board_with([(:vex, :a, 1)]), [3; 15])
  game.play(:swim(:vex, :c))
  expect game.known_to(:computer) == [:a, :b, :c, :d, :f, :h]
  expect game.known_to(:player) == [:h]
}

test "a shrimp that's shoved scouts where it lands, at once" {
  var game = Game(board_with([(:pip, :b, 1), (:vex, :b, 2)]), [3; 15])
  game.play(:shove(:vex, :pip, :c))
  expect game.known_to(:player) == [:a, :b, :c, :d, :g, :h]
  expect game.known_to(:computer) == [:b, :h]
}

test "a seed always deals the same game, and other seeds deal other games" {
  var games = List<Game>()
  for seed in 0..20 {
    expect Game.deal(u32(seed)) == Game.deal(u32(seed))
    games.push_unique(Game.deal(u32(seed)))
  }

  expect games.size == 20
}
