# Reviews

## 2027-01-09, at c66b155: no bug found

**Tried**
- Played 840 random games through the built program (400 easy, 400 normal, 40 hard), beside a separate
  model of the rules. In every round it checked the map, scouting, the computer's action, bait, `plan`,
  `threats`, every meal's warning, some illegal orders, and three shrimp's routes to every chamber. It
  checked each final score too. Nothing differed.
- Those games had about 3,100 undos and 1,600 that were refused for a meal. Each game was replayed
  without its questions and undone orders, and every turn got the same reply.
- Tried `undo` twice, in round 1, in round 16, after bait and with a meal waiting. Tried 20,000 passes
  each followed by `undo`, near misses of orders, tabs, CR, non-ASCII text, a 300 MB line, no last
  newline, closed input, bad options, and piping the game into itself. Nothing crashed.
- The slowest answer at hard took about 4 s, on a busy machine.

**For the owner to decide.** README.md or NOTES.md allows each of these, but a player could be hurt.
Games are at the normal level unless it says otherwise.

1. **The computer's meal often makes a slip final.** With `--seed 7`, `pip k` and then `undo` gives
   `That order can't be taken back: XAN has eaten, and can never shrink.` After a random first swim on
   seeds 1 to 40, `undo` was refused 18 times at easy, 18 at normal and 38 at hard. That follows from
   "none ever shrinks", but the ticket wanted a cure for a slip at every level. Should `undo` be an
   exception to that rule, at least for the computer's meal? This is NOTES.md's open question.
2. **`plan` says "you can't" of a chamber that you can take this turn.** With `--seed 470`, after `pip g`,
   `roo h`, `qiu h`, `roo g`, `tam i`, `roo eat` and `yes`, it prints
   `H 7pt: you can't, computer 0 (UMA VEX)`. Yet `roo shove uma g` wins H at once. `plan` only counts
   swims, but only README.md and NOTES.md say so. Should its heading, or `help`, say so too?
3. **A shrimp that `threats` leaves out can be shoved, though you only pass.** With `--seed 1163`, after
   `qiu a`, `qiu eat` and `yes`, it doesn't list Qiu. Pass four times: the computer drops a feast in F,
   eats it itself, and shoves Qiu out of A. `help` says that new bait isn't counted, and `threats` lists
   Qiu once the feast is down. But should the computer be able to eat its own bait?
4. **`undo` makes scouting free.** With `--seed 12`, `pip b` shows that B is 3pt and C is 5pt. After
   `undo` both are `?` again, but the player knows them, and can repeat that for other chambers. It
   follows from the ticket, and the computer has no such help. Is that wanted?

## 2027-01-09, at c9ae89a: no bug found

This looked where the review above didn't: the other replies' words, how the computer plays, the deal,
and a real terminal.

**Tried**
- Played 1,248 games through the built program (600 easy, 600 normal, 48 hard), as a player who only
  passes, eats all it can, crowds into H, or plays for points. Many reached size 5, and the player
  shoved 857 times. Beside a separate model, every `You:` and `Computer:` line was right, and no shrimp
  ever got to a chamber that its meal's warning had put out of reach.
- In the 936 of those where the player acts, it checked `reach`, the answer for all ten shrimp in every
  round, and that the reason given for each of about 486,000 refused orders was true.
- The computer beat the passing player every time. At normal and hard, its last action was always a
  best one for what it had scouted. Its slowest answer took about 3 s.
- From 4,800 positions, asked for `threats` and then only passed, until the next bait. No shrimp's first
  shove came sooner than `threats` had said.
- Checked the deal's symmetry, crumbs and reach on the lowest and highest 5,000 seeds.
- Replayed 306 games without `undo` on the program from before that ticket (58c3152). The output was
  the same.
- On a terminal, tried Ctrl-D in mid-line and at a meal's question, an interrupt, stopping and resuming,
  a resize signal, backspace, an arrow key and non-blocking input. Also tried about 40 odd wordings of
  orders, odd forms of the options, and a folder as input. None gave a wrong answer.

**For the owner to decide.** The four points above still stand, and there's one more.

5. **`pip e`, meant as `pip eat`, is a swim to E.** Names shorten to a letter, and so do `yes` and `no`,
   so a player could expect `eat` to. With `--seed 6`, after `pip c`, Pip could eat C's crumb. `pip e`
   swims to E with no question, XAN eats that crumb, and `undo` is refused. That's what `help` says
   the order means. Should it add that `eat` has to be typed in full?
