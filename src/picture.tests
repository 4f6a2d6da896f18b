import ./fixtures { board_with }

test "the picture shows each opening, meal, shrimp and known worth" {
  var board = board_with([(:pip, :a, 2), (:qiu, :a, 1), (:vex, :a, 3), (:wub, :j, 5)])
  board.put_food(:b, :crumb)
  board.put_food(:h, :feast)
  var view = View { board, turns_left: 1, worths: [none; 15] }
  view.worths[Int(Chamber.h)] = 7
  expected = """
    +--------------+--------------+--------------+--------------+--------------+
    | A ?          | B ?   crumb  | C ?          | D ?          | E ?          |
    | Pip:2 Qiu:1 (3)            (2)            (1)            (4)             |
    | VEX:3        |              |              |              |              |
    +---- (4) -----+---- (2) -----+--------------+--------------+---- (2) -----+
    | F ?          | G ?          | H 7pt feast  | I ?          | J ?          |
    |             (1)            (3)            (3)            (2)WUB:5        |
    |              |              |              |              |              |
    +--------------+--------------+--------------+--------------+--------------+
    | K ?          | L ?          | M ?          | N ?          | O ?          |
    |              |              | Roo:1 XAN:1  | Sal:1 UMA:1  | Tam:1 ZED:1  |
    |              |              |              |              |              |
    +--------------+--------------+--------------+--------------+--------------+
    """
  expect draw(view) == expected
}

test "a chamber stretches to show all ten shrimp" {
  board = board_with(Shrimp.all.map(one => (one, Chamber.h, 5)))
  picture = draw(View { board, turns_left: 1, worths: [9; 15] })
  expect Shrimp.all.all(one => picture.count("{one.label}:5") == 1)
  expect picture.lines().all(line => line.size == 76)
}
