# Notes

## Rules that must always hold
1. No shrimp swims or is shoved through an opening smaller than itself.
2. No shrimp ever shrinks.
3. Before a meal, I'm shown exactly which chambers it would put out of reach.
4. Each chamber scores for at most one team, and only for a team with a pair in it.
5. Only a larger shrimp can shove mine.
6. The computer's shrimp follow the same rules as mine, and it can't see what it hasn't scouted.
7. An order that's mistyped or refused costs me nothing, even if it's `undo`.
8. After an order is taken back, the game goes on just as if I had never given it.
9. `route`, `plan` and `threats` never use a turn, or give away a worth that I haven't scouted.
10. If the others stay still, every swim of a route that I'm shown is legal, and there's no shorter route.
11. `plan` never gives its counts without saying that they're by swimming alone.
12. If the computer shoves my shrimp straight after I pass, `threats` had given that shrimp 1 turn.

## Other rules
These are the ones that neither SPEC.md nor README.md gives.

**The sponge**
- Only worths are hidden. Both teams always see every opening, meal and shrimp.
- A sponge's openings and crumbs look the same from both homes, F and J. Size 1 can reach every
  chamber, and size 2 can get from home to H, but not to every chamber.
- H is always worth 7, which both teams know, and a home is worth 1. The other six chambers on each
  side are worth 1 to 6, shuffled separately.

**Meals, shoves and bait**
- A chamber has at most one meal, which is gone once it's eaten. A shrimp of size 5 can't eat.
- A shrimp can be shoved into a chamber that has a larger rival, though it couldn't stop there itself.
- Bait doesn't take the computer's turn. The computer counts an unscouted chamber as 3 points, and of
  shrimp that would lose as much, it tempts the alphabetically first.

**The conversation**
- Any line but `yes` or `y` calls off a meal, and if that line is another order, it's carried out.
- If both teams ate, a refused `undo` names your shrimp. It's refused in the same words until you use
  another turn.
- An empty line shows the map again, and `?` is the same as `help`.
- `quit`, `exit` or the end of the input stops the game with no result and exit code 0. Nothing is saved.
- The same seed, level and orders always give the same game.

**Counting turns**
- Of equally short routes, `route` gives the alphabetically first list of stops.
- Of equally quick pairs, `plan` names the heavier, and then the alphabetically first. A pair's two
  names go alphabetically.
- In `plan`, the `?` chambers come last, and ties go by letter. With no chamber to list, it says `none`
  under its usual heading.
- In `threats`, a rival doesn't shove any other shrimp out of its way, and ties go to the
  alphabetically first rival. Shrimp that share a chamber and a size share a line, and names and lines
  go alphabetically.
- A threat doesn't say "by eating" of a rival that's already larger, even if it has to eat to get past
  another of your shrimp.
- In a meal's warning, "too far for the turns left" counts from when the meal has used its turn.
