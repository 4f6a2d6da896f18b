# Notes

## Open questions
- **What is there to scout?** The spec doesn't say. Every opening has to be known, or a meal's cost
  couldn't be shown exactly, so what's hidden is how many points each chamber is worth.
- **Does "out of reach" count rivals, or the turns that are left?** Here it doesn't. It means that
  no route of wide enough openings remains, which is the loss that can never be undone. So a chamber
  can be "still in reach" though a larger rival is shut in it for good, and the shrimp can't stop
  there. The other choice is to mark such chambers in the warning.
- **Who scores a chamber where both teams have a pair?** Here the heavier pair does, and nobody
  does if they weigh the same.
- **Is "the computer" the opponent or the referee?** Here it's both. It plays the other team, drops
  bait for yours, and shows you its map of what each size can reach.

## Rules that must always hold
1. No shrimp swims or is shoved through an opening smaller than itself.
2. No shrimp ever shrinks.
3. Before a meal, I'm shown exactly which chambers it would put out of reach.
4. Each chamber scores for at most one team, and only for a team with a pair in it.
5. Only a larger shrimp can shove mine.
6. The computer's shrimp follow the same rules as mine, and it can't see what it hasn't scouted.
7. An order that's mistyped or refused costs me nothing.

## Other rules
- A sponge's openings and crumbs look the same from both homes, F and J. Size 1 can reach every
  chamber, and size 2 can get from home to H, but not to every chamber.
- H is always worth 7, which both teams know, and a home is worth 1. The other six chambers on each
  side are worth 1 to 6, shuffled separately.
- A chamber has at most one meal, which is gone once it's eaten. A shrimp of size 5 can't eat.
- A shrimp can be shoved into a chamber that has a larger rival, though it couldn't stop there itself.
- Bait drops in rounds 4, 8 and 12, and doesn't take the computer's turn. It needs a chamber with one
  of your shrimp, none of the computer's and no food, where eating would cut off a chamber that's at
  least as rich. If there's none, no bait drops. The computer counts an unscouted chamber as 3 points.
- Any line but `yes` or `y` calls off a meal, and if that line is another order, it's carried out.
- An empty line shows the map again.
- `quit`, or the end of the input, stops the game with no result and exit code 0. Nothing is saved.
- The same seed, level and orders always give the same game.
