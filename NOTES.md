# Notes

## Open questions
- **What is there to scout?** The spec doesn't say. Every opening has to be known, or a meal's cost
  couldn't be shown exactly, so what's hidden is how many points each chamber is worth.
- **Does "out of reach" count rivals, or the turns that are left?** Here it doesn't. It means that
  no route of wide enough openings remains, which is the loss that can never be undone.
- **Who scores a chamber where both teams have a pair?** Here the heavier pair does, and nobody
  does if they weigh the same.
- **Is "the computer" the opponent or the referee?** Here it's both. It plays the other team, drops
  bait for yours, and shows you its map of what each size can reach.

## Rules that must always hold
1. No shrimp swims or is shoved through an opening smaller than itself.
2. No shrimp ever shrinks.
3. Before a meal, I'm shown exactly which chambers it would put out of reach.
4. Each chamber scores for at most one team, and only for a team with a pair in it.
5. Only a larger shrimp can shove mine.
6. The computer's shrimp follow the same rules as mine, and it can't see what it hasn't scouted.
7. An order that's mistyped or refused costs me nothing.
