# Too Big for the Door

A squad skirmish inside a glass sponge, played a line at a time in a terminal. You and the computer
have five shrimp each. Eating lets a shrimp shove smaller ones, but it closes the narrower openings
to that shrimp for good. After 16 rounds, each chamber scores for the team with the heavier pair in it.

    stet build
    tmp/main                         # a new sponge
    tmp/main --seed 7 --level hard   # the levels are easy, normal and hard

## Playing

    +--------------+--------------+--------------+--------------+--------------+
    | A 1pt        | B 5pt        | C 2pt crumb  | D 5pt crumb  | E ?   crumb  |
    |             (2)Roo:3       (4)            (3)            (1)             |
    |              |              |              |              |              |
    +--------------+---- (2) -----+---- (2) -----+---- (1) -----+---- (1) -----+

That's the top row of a sponge. Roo took the computer's bait and grew to size 3, so it no longer
fits an opening marked (1) or (2), and will never leave B, C and D. You haven't scouted E yet.

Bait is a feast that the computer drops where it would cost you most. Either team can eat it, so if
you leave it, one of the computer's shrimp may swim over and grow on it.

| Type | To |
|-|-|
| `pip g` | swim to G. Small shrimp swim further, and those of size 1 scout the chambers next door |
| `pip eat` | see which chambers the meal would put out of reach, and then answer `yes` or `no` |
| `pip shove vex c` | swim up to a smaller rival, and shove it into C |
| `pass` | do nothing this round |
| `undo` | take back your last order and the computer's answer, unless either was a meal |
| `pip`, `reach` | see what one shrimp, or each size, can reach. These don't take a turn |
| `route pip d` | see the fewest swims that take a shrimp of either team to D, and whether that's too late |
| `plan` | see how many turns each team needs to hold each chamber by swimming alone, and with which pair |
| `threats` | see which rival, acting alone, could soonest shove each of your shrimp. It may eat on the way |
| `map`, `rules`, `help`, `quit` | see the sponge again, read the rules or the orders, or leave |

A name's first letter will do, as in `p g`, but type `eat` in full, since `pip e` swims to E.
With `--seed 7`, try `pip k` and then `pip eat`:

    Pip would grow from size 1 to 2, and can never shrink.
      Put out of reach: A B C D E F G H I J L M N O
      Pip would be shut in K for the rest of the game.
    Eat? (yes or no)

If the grown shrimp would still fit the way to some chambers, but couldn't get there in time, the
warning lists those too: "Of those, blocked by rivals or too far for the turns left: A G".

## Taking back a slip

`undo` goes back to where you last gave an order that used a turn. The computer's answer and any bait
go with it, and what either team scouted since is unscouted again. Questions, mistypes and refused
orders in between make no difference. Type it in full, since `u` means UMA.

It goes back one order only, but once you've used another turn, you can take that one back. Your order
in round 16 ends the game at once, so it's final.

You may use `undo` to scout: swim somewhere, see a worth, take the order back and remember it. With
`--seed 12`, `pip b` shows that C is worth 5, and after `undo` the map has a `?` there again. The
computer has no such help. It can't take back a turn, and it forgets what it saw in one that you undo.

No shrimp ever shrinks, so a meal by either team is final. `undo` is refused if your order was a meal,
or if the computer answered it with one. A refusal costs you nothing. With `--seed 7`, XAN answers
`pip k` by eating:

    That order can't be taken back: XAN has eaten, and can never shrink.

## Counting turns

`route`, `plan` and `threats` are free. Each counts from the board as it stands, with every other
shrimp staying still and no new bait. "In time" means within that team's turns left, and the computer
has one fewer than you. These answers are for `--seed 7`, after `pip k`.

`route xan l` lists each stop, and adds "That's too late." if it isn't in time. If there's no route,
it says whether the shrimp is too big, or larger rivals block it.

    XAN gets to L in 2 turns: H L.

`plan` has a line for each chamber that either team could hold in time by swimming alone, with the
richest known ones first. A team's number is its quickest pair's two routes added together, and that
pair has to outweigh any rival pair that's there now. It counts only swims, so a shove or a meal may
do better, for either team. That goes for a "can't" too, and for a chamber that's left out.

    Turns to hold each chamber by swimming alone, if the other team stays still:
      H 7pt: you 2 (Pip Qiu), computer 2 (UMA XAN)
      K 6pt: you 1 (Pip Qiu), computer 4 (UMA VEX)
      L 4pt: you 2 (Pip Qiu), computer 4 (UMA XAN)
      G 3pt: you can't, computer 1 (UMA XAN)
      ...

`threats` counts a rival's swims, its meals and the shove itself. "By eating" means that the rival
isn't larger yet. A shrimp that no rival acting alone could shove in time is left out.

    Pip in K: UMA can shove in 4 turns, by eating.
    Qiu Roo Sal Tam in F: XAN can shove in 1 turn.

## What's proved

The proofs don't cover reading what you type, printing the reply, or crashes. Those are only tested.

**Doors and sizes**
- No shrimp of either team swims or is shoved through an opening smaller than itself.
- No shrimp ever shrinks, even by `undo`, and one only grows when its own team tells it to eat.
- Only a larger rival can shove a shrimp. It has to get to that shrimp's chamber, which it may do in
  the same turn.

**Orders**
- Both teams play by the same rules. Every legal swim, shove, pass or confirmed meal is accepted,
  and changes just the shrimp and the food that it should.
- Any other line but `undo` leaves the game as it was, and doesn't use up the turn. That covers a
  refused order, a question, and a line that can't be read. No order but `quit` stops a game early.

**Taking back**
- `undo` works just when there's an order to take back, and neither that order nor the computer's
  answer was a meal.
- It brings back and shows the whole game as it was before your last order that used a turn, with the
  round, the food and what each team had scouted.
- The game then goes on as if you had never given that order, with two exceptions. There's no order
  to take back until you use another turn, and a meal that the order called off has to be asked for
  again before you can say `yes`.
- A refused `undo` changes neither the game nor which order is the one to take back, though it calls
  off a meal that's waiting. The words that refuse to take back a meal are only tested.

**Meals**
- One of your shrimp only grows straight after a reply that warned you about that meal.
- The letters after "Put out of reach" are exactly the chambers that the shrimp fits a way to now, and
  would be too big to get to after the meal. That counts openings alone, and not rivals or the turns
  left. The warning's next lines, on what's still in reach and what's blocked or too far, are only
  tested.
- A `yes` to the warning always grows the shrimp, and to the size that the warning gave.

**Counting turns**
- If the others stay still, every swim of a route is legal, it ends in the chamber that you asked for,
  and there's no shorter one. `route` finds one whenever there is one, and gives its length. That its
  stops are printed in order, how ties are broken, "too late" and the other answers are only tested.
- If you ask for `threats` and then pass, the computer's answer can only shove a shrimp that was
  listed with 1 turn. Longer counts, and the rest of each line, are only tested.
- `route`, `plan` and `threats` never use a turn, and no worth that you haven't scouted makes any
  difference to them.
- Every answer to `plan` says "by swimming alone". The rest of its heading, and its pairs, numbers and
  order, are only tested.

**Scoring**
- A team holds a chamber just when it has a pair there that outweighs every rival pair there.
- A team's total is the worth of the chambers that it holds, and no chamber is in both totals.
- The final position is shown with those totals, and names the team with the higher one as the winner.
  The line that lists who holds what is only tested.

**Scouting and the computer**
- A team has scouted just H, the chambers that its shrimp have stopped in, and those one opening away
  from where a shrimp of size 1 has stopped. Turns that were taken back don't count.
- Until the game ends, no reply shows a worth that you haven't scouted. The proof leaves out the
  lines that report the computer's action and its bait, whose words are only tested.
- Worths that the computer hasn't scouted make no difference to its action or its bait.
- Its action is always legal, and is chosen at the level that the game began with. How well it
  chooses, and how far each level looks ahead, are only tested.
- A feast drops only in rounds 4, 8 and 12, and one drops in each if a chamber suits. That's a chamber
  with one of your shrimp, no rival and no food, where the feast would cut that shrimp off from a
  chamber that the computer thinks is at least as rich. Which of several gets it is only tested.

## What's only tested

- Reading the options and the words of an order, and printing each reply.
- That the computer acts first, and that there are 16 rounds, numbered from 1.
- The deal: both teams get the same openings, food and points to find, and a seed repeats its game.
- That `help` warns of each of its orders that would spend your turn on something else, if you cut one
  of its words short, and that no entry in `rules` is worded as if it were only for your team.
- The picture, the answers to `pip` and `reach`, and the words for actions and refusals.
- The computer considers every legal action, and chooses as well as a plain search of 1, 2 or 4
  actions would. How it rates a position is tested on a few examples.
- The program doesn't crash or hang. Nothing proves that.

The rules for swimming, eating, shoving and holding are also compared with a plain model, on generated
sponges. So are the answers to `route`, `plan` and `threats`, and the warning's line on rivals and
turns. Random games that use `undo` are compared with replays that leave out the orders taken back.
That an opening only joins two neighbors is checked each time that one is made.

## The code

In src/, the rules are in sponge, shrimp, reach, board, scoring and game, and layout deals a sponge.
The computer takes its turn in computer, with atlas, outlook, opponent and bait.
Turns are counted by routes, pairs and threats.
The conversation is session, which reads with orders, and answers with picture, narration,
manual and the modules in advice/, which share wording. Only main reads or prints.
