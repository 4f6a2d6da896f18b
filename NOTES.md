# Notes

## Open questions
None.

## Rules that must always hold
1. No shrimp swims or is shoved through an opening smaller than itself.
2. No shrimp ever shrinks.
3. Before a meal, I'm shown exactly which chambers it would put out of reach.
4. Each chamber scores for at most one team, and only for a team with a pair in it.
5. Only a larger shrimp can shove mine.
6. The computer's shrimp follow the same rules as mine, and it can't see what it hasn't scouted.
7. An order that's mistyped or refused costs me nothing.
8. If the others stay still, every swim of a route that I'm shown is legal, and there's no shorter route.
9. If the computer shoves my shrimp straight after I pass, `threats` had given that shrimp 1 turn.
10. `route`, `plan` and `threats` never use a turn, or give away a worth that I haven't scouted.
11. After an order is taken back, the game goes on just as if I had never given it.
12. An `undo` that's refused costs me nothing.
13. `plan` never gives its counts without saying that they're by swimming alone.

## Other rules
- Every opening is known from the start. What's hidden, and has to be scouted, is each chamber's worth.
- "Out of reach" means that no route of wide enough openings remains. It doesn't count rivals or turns.
- If both teams have a pair in a chamber, the heavier pair scores it, and nobody does if they tie.
- The computer is both opponent and referee. It plays the other team, drops bait that either team can
  eat, and shows you its map of what each size can reach.
- A sponge's openings and crumbs look the same from both homes, F and J. Size 1 can reach every
  chamber, and size 2 can get from home to H, but not to every chamber.
- H is always worth 7, which both teams know, and a home is worth 1. The other six chambers on each
  side are worth 1 to 6, shuffled separately.
- A chamber has at most one meal, which is gone once it's eaten. A shrimp of size 5 can't eat.
- A shrimp can be shoved into a chamber that has a larger rival, though it couldn't stop there itself.
- Bait drops in rounds 4, 8 and 12, and doesn't take the computer's turn. It needs a chamber with one
  of your shrimp, none of the computer's and no food, where eating would cut off a chamber that's at
  least as rich. If there's none, no bait drops. The computer counts an unscouted chamber as 3 points.
- Any line but `yes` or `y` calls off a meal, and if that line is another order, it's carried out.
- An empty line shows the map again.
- `quit`, or the end of the input, stops the game with no result and exit code 0. Nothing is saved.
- The same seed, level and orders always give the same game.
- `route`, `plan` and `threats` count from the board as it stands, with every other shrimp staying
  still and no new bait. "In time" means within that team's turns left: in round 12, you have 5 and
  the computer has 4.
- A route is the fewest swims, with no eating or shoving. Of equally short routes, it's the
  alphabetically first list of stops. One that isn't in time is still shown, with "That's too late."
- With no route, the shrimp is "too big" if the chamber is out of its reach, and otherwise blocked by
  larger rivals.
- In `plan`, a team's number is its quickest pair's two routes added together, and has to be in time.
  The pair must outweigh any rival pair that's there now. Of equally quick pairs, the heavier is named,
  and then the alphabetically first. A pair's two names go alphabetically.
- `plan` lists known worths first, highest first, and then the `?` chambers. Ties go by letter. It
  leaves out a chamber that neither team could hold in time by swimming alone. If that's all of them,
  it says `none` under its usual heading.
- In `threats`, a rival acts alone. It may swim and eat, but doesn't shove any other shrimp out of its
  way. The count includes the shove's turn, and has to be in time. Ties go to the alphabetically first
  rival. A shrimp that fits no opening can't be shoved.
- A threat says "by eating" just when the rival isn't larger yet, so not when a larger rival has to eat
  to get past another of your shrimp. Shrimp that share a chamber and a size share a line, names and
  lines go alphabetically, and unthreatened shrimp are left out.
- A meal's warning also lists the chambers still in reach that the grown shrimp has no route to in
  time, once the meal has used a turn. That line is left out if there are none.
- `undo` takes back your last order that used a turn, the computer's answer, any bait that it dropped,
  and what both teams scouted since. It goes back one order only, so there's none to take back in
  round 1, or until you've used another turn. Nothing can be taken back once the game is over.
- A meal by either team is final. If a shrimp has grown since that order, `undo` is refused with a line
  that names it, or names yours if both teams ate. It's refused in the same words until you use another
  turn.
- `undo` has to be typed in full. Even when it's refused, it calls off a meal that's waiting.
