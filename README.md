# Too Big for the Door

This is a short strategy game for one player against the computer, played a line at a time in a
terminal. Each of you has five shrimp inside a glass sponge, whose chambers are joined by openings of
different sizes. Your aim is to have pairs of shrimp in the richest chambers when the 16 rounds are
over. Eating lets a shrimp shove smaller ones aside, but it closes the narrower openings to that shrimp
for good, so the game is about choosing who grows and who stays small.

    stet build
    tmp/main                         # a new sponge
    tmp/main --seed 7 --level hard   # the levels are easy, normal and hard

## A first game

Start it with `tmp/main --seed 115 --level easy`. Below, `>` marks a line that you type, and `...`
stands for a map that's left out. In each round the computer acts first, and then you give one order.

    Computer: VEX swims from J to G.
    +--------------+--------------+--------------+--------------+--------------+
    | A 4pt crumb  | B ?   crumb  | C ?   crumb  | D ?   crumb  | E ?          |
    |             (2)             |             (2)            (1)             |
    |              |              |              |              |              |
    +---- (3) -----+---- (2) -----+---- (1) -----+---- (1) -----+---- (3) -----+
    | F 1pt        | G 1pt        | H 7pt        | I ?          | J ?          |
    | Pip:1 Qiu:1 (3)VEX:1       (4)            (4)            (3)WUB:1 XAN:1  |
    | Roo:1 Sal:1  |              |              |              | UMA:1 ZED:1  |
    | Tam:1        |              |              |              |              |
    +---- (3) -----+---- (1) -----+---- (1) -----+---- (2) -----+---- (3) -----+
    | K 6pt        | L ?   crumb  | M ?   crumb  | N ?   crumb  | O ?   crumb  |
    |             (1)            (2)             |             (2)             |
    |              |              |              |              |              |
    +--------------+--------------+--------------+--------------+--------------+
    You hold F (1pt). The computer holds J (?).
    Round 1 of 16. Your order?

Your shrimp are in F, and the computer's are in capitals. `Pip:1` means that Pip is size 1, and an
opening marked (2) fits sizes up to 2. Each chamber shows its worth, or `?` until you've scouted it.
H is the richest, but Pip will have to grow to fight for it. Send Pip to the crumb in B.

    > pip b
    You: Pip swims from F to B.
    Computer: VEX swims from G to H.
    +--------------+--------------+--------------+--------------+--------------+
    | A 4pt crumb  | B 5pt crumb  | C ?   crumb  | D ?   crumb  | E ?          |
    |             (2)Pip:1        |             (2)            (1)             |
    |              |              |              |              |              |
    +---- (3) -----+---- (2) -----+---- (1) -----+---- (1) -----+---- (3) -----+
    | F 1pt        | G 1pt        | H 7pt        | I ?          | J ?          |
    | Qiu:1 Roo:1 (3)            (4)VEX:1       (4)            (3)WUB:1 XAN:1  |
    | Sal:1 Tam:1  |              |              |              | UMA:1 ZED:1  |
    +---- (3) -----+---- (1) -----+---- (1) -----+---- (2) -----+---- (3) -----+
    | K 6pt        | L ?   crumb  | M ?   crumb  | N ?   crumb  | O ?   crumb  |
    |             (1)            (2)             |             (2)             |
    |              |              |              |              |              |
    +--------------+--------------+--------------+--------------+--------------+
    You hold F (1pt). The computer holds J (?).
    Round 2 of 16. Your order?

That was a whole turn: your order, the computer's answer and the new map. Now eat. You're always told
what a meal would cost before you agree to it.

    > pip eat
    Pip would grow from size 1 to 2, and can never shrink.
      Put out of reach: C D L M
      Still in reach: A B E F G H I J K N O
    Eat? (yes or no)
    > yes
    You: Pip eats in B, and grows to size 2.
    Computer: WUB swims from J to I.
    ...
    You hold F (1pt). The computer holds J (?).
    Round 3 of 16. Your order?

Pip is now larger than VEX, and can shove it out of H. It takes two shrimp to hold a chamber, so send
Qiu after Pip.

    > pip shove vex i
    You: Pip charges in from B, and shoves VEX out of H and into I!
    Computer: VEX swims from I to F.
    ...
    You hold F (1pt). The computer holds J (?).
    Round 4 of 16. Your order?
    > qiu h
    You: Qiu swims from F to H.
    Computer: VEX swims from F to L.
    ...
    You hold F (1pt) and H (7pt). The computer holds J (?).
    Round 5 of 16. Your order?

At this level, that's enough. Type `pass` in each of the other twelve rounds, and the game ends like this:

    You hold F (1pt) and H (7pt). The computer holds L (3pt) and M (3pt).
    The game is over. You win, 8 to 6!

## Playing

A shrimp of size 1 swims through three openings in a turn, one of size 2 through two, and the rest
through one. It can slip past a larger rival, but can't stop in that rival's chamber. It can shove a
smaller rival through any opening that the rival fits. A crumb adds one size and a feast adds two, up to
size 5.

Only the end of the game counts. Two teammates in a chamber hold it, and score its worth. If both teams
have a pair there, each adds up its two largest sizes, and the heavier pair holds it. If they tie,
nobody does.

| Type | To |
|-|-|
| `pip g` | swim to G. A shrimp scouts the chamber that it stops in, and one of size 1 also scouts those an opening away |
| `pip eat` | see which chambers the meal would put out of reach, and then answer `yes` or `no` |
| `pip shove vex c` | swim up to a smaller rival, and shove it into C |
| `pass` | do nothing this round |
| `undo` | take back your last order and the computer's answer, unless either was a meal |
| `pip`, `reach` | see what one shrimp, or each size, can reach |
| `route pip d` | see the fewest swims that take a shrimp of either team to D, and whether that's too late |
| `plan` | see how many turns each team needs to hold each chamber by swimming alone, and with which pair |
| `threats` | see which rival, acting alone, could soonest shove each of your shrimp. It may eat on the way |
| `map`, `rules`, `help`, `quit` | see the sponge again, read the rules or the orders, or leave |

Only a swim, a meal, a shove or a pass uses your turn. A name's first letter will do, as in `p g`, but
type `eat` in full, since `pip e` swims to E.

## Meals and bait

A chamber is "out of reach" when no way of wide enough openings leads to it. That doesn't count rivals
or the turns left. A meal can put every other chamber out of reach, as it does with `--seed 7` after
`pip k` and `pip eat`:

    Pip would grow from size 1 to 2, and can never shrink.
      Put out of reach: A B C D E F G H I J L M N O
      Pip would be shut in K for the rest of the game.
    Eat? (yes or no)

If the grown shrimp would still fit the way to some chambers, but couldn't get there in time, the
warning lists those too: "Of those, blocked by rivals or too far for the turns left: A G".

In rounds 4, 8 and 12 the computer may drop bait, which is a feast that's placed where it would cost you
most. A chamber suits if it has one of your shrimp, no rival and no food, and the feast would cut that
shrimp off from a chamber that the computer thinks is at least as rich. Either team can eat bait, so if
you leave it, one of the computer's shrimp may swim over and grow on it.

## Taking back a slip

`undo` goes back to where you last gave an order that used a turn. The computer's answer and any bait
go with it, and what either team scouted since is unscouted again. Questions, mistypes and refused
orders in between make no difference. Type it in full, since `u` means UMA.

It goes back one order only, but once you've used another turn, you can take that one back. Your order
in round 16 ends the game at once, so it's final.

You may use `undo` to scout: swim somewhere, see a worth, take the order back and remember it. With
`--seed 12`, `pip b` shows that C is worth 5, and after `undo` the map has a `?` there again. The
computer has no such help. It can't take back a turn, and it forgets what it saw in one that you undo.

No shrimp ever shrinks, so a meal by either team is final. `undo` is refused if your order was a meal,
or if the computer answered it with one. A refusal costs you nothing. With `--seed 7`, XAN answers
`pip k` by eating:

    That order can't be taken back: XAN has eaten, and can never shrink.

## Counting turns

`route`, `plan` and `threats` are free. Each counts from the board as it stands, with every other
shrimp staying still and no new bait. "In time" means within that team's turns left, so in round 12
you have 5 and the computer has 4. These answers are for `--seed 7`, after `pip k`.

`route xan l` counts only swims. It lists each stop, and adds "That's too late." if it isn't in time. If
there's no route, it says whether the shrimp is too big, or larger rivals block it.

    XAN gets to L in 2 turns: H L.

`plan` has a line for each chamber that either team could hold in time by swimming alone, with the
richest known ones first. A team's number is its quickest pair's two routes added together, and that
pair has to outweigh any rival pair that's there now. It counts only swims, so a shove or a meal may
do better, for either team. That goes for a "can't" too, and for a chamber that's left out.

    Turns to hold each chamber by swimming alone, if the other team stays still:
      H 7pt: you 2 (Pip Qiu), computer 2 (UMA XAN)
      K 6pt: you 1 (Pip Qiu), computer 4 (UMA VEX)
      L 4pt: you 2 (Pip Qiu), computer 4 (UMA XAN)
      G 3pt: you can't, computer 1 (UMA XAN)
      ...

`threats` counts a rival's swims, its meals and the shove itself. "By eating" means that the rival
isn't larger yet. A shrimp that no rival acting alone could shove in time is left out.

    Pip in K: UMA can shove in 4 turns, by eating.
    Qiu Roo Sal Tam in F: XAN can shove in 1 turn.

## What's proved

Everything in this section is proved for every game. What the proofs leave out is in the next section,
under the same headings.

**Doors and sizes**
- No shrimp of either team swims or is shoved through an opening smaller than itself.
- No shrimp ever shrinks, even by `undo`, and one only grows when its own team tells it to eat.
- Only a larger rival can shove a shrimp. It has to get to that shrimp's chamber, which it may do in
  the same turn.

**Orders**
- Both teams play by the same rules. Every legal swim, shove, pass or confirmed meal is accepted,
  and changes just the shrimp and the food that it should.
- Any other line but `undo` leaves the game as it was, and doesn't use up the turn. That covers a
  refused order, a question, and a line that can't be read. No order but `quit` stops a game early.

**Taking back**
- `undo` works just when there's an order to take back, and neither that order nor the computer's
  answer was a meal.
- It brings back and shows the whole game as it was before your last order that used a turn, with the
  round, the food and what each team had scouted.
- The game then goes on as if you had never given that order, with two exceptions. There's no order
  to take back until you use another turn, and a meal that the order called off has to be asked for
  again before you can say `yes`.
- A refused `undo` changes neither the game nor which order is the one to take back, though it calls
  off a meal that's waiting.

**Meals**
- One of your shrimp only grows straight after a reply that warned you about that meal.
- The letters after "Put out of reach" are exactly the chambers that the shrimp fits a way to now, and
  would be too big to get to after the meal.
- A `yes` to the warning always grows the shrimp, and to the size that the warning gave.

**Counting turns**
- `route` finds a route whenever there is one, and gives its length. If the others stay still, every
  swim of that route is legal, it ends in the chamber that you asked for, and there's no shorter one.
- If you ask for `threats` and then pass, the computer's answer can only shove a shrimp that was
  listed with 1 turn.
- `route`, `plan` and `threats` never use a turn, and no worth that you haven't scouted makes any
  difference to them.
- Every answer to `plan` says "by swimming alone".

**Scoring**
- A team holds a chamber just when it has a pair there that outweighs every rival pair there.
- A team's total is the worth of the chambers that it holds, and no chamber is in both totals.
- The final position is shown with those totals, and names the team with the higher one as the winner.

**Scouting and the computer**
- A team has scouted just H, the chambers that its shrimp have stopped in, and those one opening away
  from where a shrimp of size 1 has stopped. Turns that were taken back don't count.
- Until the game ends, no worth that you haven't scouted shows in the map, the line on who holds what,
  the report of your own action, a warning, a refusal or the answer to a question.
- Worths that the computer hasn't scouted make no difference to its action or its bait.
- Its action is always legal, and is chosen at the level that the game began with.
- A feast drops only in rounds 4, 8 and 12, and only in a chamber that suits. One drops in each of those
  rounds if there is such a chamber.

## What's only tested

Nothing in this section is proved.

**The program as a whole**
- It reads its options and the words of an order, and prints each reply. The proofs are about the order
  as it was read, and the reply before it's printed.
- It doesn't crash or hang.
- Both teams are dealt the same openings, food and points to find, and a seed repeats its game.
- The first game above runs as shown.

**Doors and sizes**
- The picture and the answers to `pip` and `reach` show the right openings, shrimp and chambers.
- An opening only joins two neighbors. That's checked each time that one is made.

**Orders**
- The computer acts first, and there are 16 rounds, numbered from 1.
- Actions and refusals are put into the right words.
- `help` warns of each of its orders that would spend your turn on something else, if you cut one of
  its words short. No entry in `rules` is worded as if it were only for your team.

**Taking back**
- An `undo` that's refused because of a meal names the shrimp that ate.

**Meals**
- The warning's later lines are right about what's still in reach, and what's blocked or too far.

**Counting turns**
- `route` prints its stops in order, breaks ties by letter, and says when a route is too late or why
  there is none.
- `plan` has the rest of its heading, and the right pairs, numbers and order.
- In `threats`, the counts of more than 1 turn and the rest of each line are right.

**Scoring**
- The line on who holds what lists the right chambers.

**Scouting and the computer**
- The lines that report the computer's action and its bait are worded rightly, with no worth in them.
- The computer considers every legal action, and at the three levels it chooses as well as a plain
  search of 1, 2 or 4 actions would. How it rates a position is tested on a few examples.
- If several chambers suit, the bait goes where it would cost you most.

Besides examples, the tests compare swimming, eating, shoving and holding with a plain model, on
generated sponges. They do the same for the answers to `route`, `plan` and `threats`, and for the
warning's line on rivals and turns. Random games that use `undo` are compared with replays that leave
out the orders taken back.

## The code

The program is in src/, and only main reads or prints.

- **The rules** are in sponge, shrimp, reach, board, scoring and game, and layout deals a sponge.
- **The computer** takes its turn in computer. It gets its action from opponent, which rates positions
  with outlook and atlas, and the place for a feast from bait.
- **Turns are counted** by routes, pairs and threats.
- **The conversation** is session, whose parts for meals and `undo` are in session/. It reads a line
  with orders.
- **The replies** come from narration, picture and manual, and from advice/, which has a module each for
  the meal's warning, `reach`, `route`, `plan` and `threats`. The words that they share are in wording.
- **Claims** stand beside the code that they're about. Two of them need a function that the program
  never calls, and those are in src/proofs/. The proofs/ folder at the top holds what the prover saved.

A module's tests are in the .tests file beside it. They share the boards in fixtures.tests, and the
plain model is model.tests. The tests in end_to_end/ play games through main, and test/run.sh plays the
built program. To check everything, run `stet prove --thorough` and `stet test --thorough --scripts`.
