// The game's instructions.
import ./game { round_count }

pub const introduction = """
  Your shrimp are Pip, Qiu, Roo, Sal and Tam. The computer's are in CAPITALS.
  After {round_count} rounds, a chamber scores for the team with the heavier pair in it.
  Eating makes a shrimp stronger, but an opening (2) only fits sizes up to 2.
  Try "pip", "pip g" or "pip eat". For more, type "help" or "rules".
  """

pub const help = """
  Each of these takes your turn. A name's first letter will do.
    pip g              Pip swims to chamber G
    pip eat            see what the meal would cost Pip, then say yes or no
                       Type "eat" in full, since "pip e" swims to E
    pip shove vex c    Pip swims up to VEX, and shoves it into chamber C
    pass               do nothing
  These are free.
    pip                where Pip, or any shrimp, can go now and as it grows
    reach              what each size can reach
    route pip d        the fewest swims that take Pip, or any shrimp, to D
    plan               how soon each team could hold each chamber, and with whom
                       It counts only swims, so a shove or a meal may do better
    threats            which lone rival could soonest shove each of your shrimp
    undo               take back your last turn and the computer's answer, but
                       only one, and not if either was a meal. Type it in full
    map, rules, help, quit
  Turns are counted as if the other shrimp stay still, and no more bait drops.
  """

pub const rules = """
  ROUNDS  There are {round_count}. In each, the computer takes one action, and then you do.
  DOORS   "Pip:2" is size 2, and fits any opening marked (2) or more.
  SWIM    Size 1 passes three openings a turn, size 2 two, and the rest one.
          A shrimp can slip past a larger rival, but can't stop in its chamber.
  EAT     A crumb adds one size and a feast two, up to 5. Nobody ever shrinks.
  SHOVE   A shrimp can shove a smaller rival through any opening that the rival
          fits. It can swim to the rival's chamber first, in the same turn.
  SCOUT   A chamber's worth is "?" until one of your shrimp stops there, or one
          of size 1 stops an opening away. The computer has to scout too.
  BAIT    Now and then the computer drops a feast where it would cost you most.
          Either team can eat it.
  SCORE   Only the end counts. Two teammates in a chamber hold it, and score its
          worth. If both teams have a pair there, each adds up its two largest
          sizes, and the heavier pair holds it. If they tie, nobody does.
  """
