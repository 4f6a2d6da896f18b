# Too Big for the Door

A squad skirmish inside a glass sponge, played a line at a time in a terminal. You and the computer
have five shrimp each. Eating lets a shrimp shove smaller ones, but it closes the narrower openings
to that shrimp for good. After 16 rounds, each chamber scores for the team with the heavier pair in it.

    stet build
    tmp/main                         # a new sponge
    tmp/main --seed 7 --level hard   # the levels are easy, normal and hard

## Playing

    +--------------+--------------+--------------+--------------+--------------+
    | A 1pt        | B 5pt        | C 2pt crumb  | D 5pt crumb  | E ?   crumb  |
    |             (2)Roo:3       (4)            (3)            (1)             |
    |              |              |              |              |              |
    +--------------+---- (2) -----+---- (2) -----+---- (1) -----+---- (1) -----+

That's the top row of a sponge. Roo took the computer's bait and grew to size 3, so it no longer
fits an opening marked (1) or (2), and will never leave B, C and D. You haven't scouted E yet.

| Type | To |
|-|-|
| `pip g` | swim to G. Small shrimp swim further, and those of size 1 scout the chambers next door |
| `pip eat` | see which chambers the meal would put out of reach, and then answer `yes` or `no` |
| `pip shove vex c` | swim up to a smaller rival, and shove it into C |
| `pass` | do nothing this round |
| `pip`, `reach` | see what one shrimp, or each size, can reach. These don't take a turn |
| `map`, `rules`, `help`, `quit` | see the sponge again, read the rules or the orders, or leave |

A name's first letter will do, as in `p g`. With `--seed 7`, try `pip k` and then `pip eat`:

    Pip would grow from size 1 to 2, and can never shrink.
      Put out of reach: A B C D E F G H I J L M N O
      Pip would be shut in K for the rest of the game.
    Eat? (yes or no)

## What's proved

- No shrimp of either team swims or is shoved through an opening smaller than itself.
- No shrimp ever shrinks, and one only grows when its own team tells it to eat.
- A shrimp can only be moved against its team's will by a larger rival in its chamber.
- One of your shrimp only grows straight after a reply that warned you about that meal.
- The list that's worked out for that warning has exactly the chambers that the shrimp has a route
  to before the meal, and none to after it. Writing the list out as letters is only tested.
- No chamber gives points to both teams, and a team only holds one with a pair in it. Which of two
  pairs is heavier, and the totals that are printed, are only tested.
- An action that the rules refuse changes nothing, and doesn't use up the turn.

## What's only tested

- Legal actions are allowed and do what the rules say, as compared with a plain model on generated
  sponges.
- A mistyped order costs nothing.
- The computer is only shown the worths that its team has scouted.
- Both teams get the same openings, food and points to find.
- The picture, the bait and the computer's choices.
- The program doesn't crash or hang. That the computer's action is legal, and that its bait lands
  where it may, are checked on every turn.

## The code

In src/, the rules are in sponge, shrimp, reach, board, scoring and game, and layout deals a sponge.
The computer is atlas, outlook, opponent and bait. The conversation is session, which reads with
orders, and answers with picture, advice, narration and manual. Only main reads or prints.
