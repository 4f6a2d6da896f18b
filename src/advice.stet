// Tells the player what each size can reach and how soon, and what a meal would cost.
import ./board { Board }
import ./game { Game, View, turns_for }
import ./narration
import ./pairs { Pair }
import ./reach
import ./routes
import ./shrimp { Shrimp, Team }
import ./sponge { Chamber, Sponge, sizes }
import ./threats
import ./wording { known_worth, letters }

// Returns the chambers that eating now would put out of a shrimp's reach.
fn cost_of_meal(board: Board, shrimp: Shrimp) -> List<Chamber> {
  grown = board.size_after_meal(shrimp)
  reach.lost_by_growing(board.sponge, board.chamber_of(shrimp), board.size_of(shrimp), grown)
}

spec fn can_reach(board: Board, shrimp: Shrimp, to: Chamber) -> Bool {
  reach.has_route(board.sponge, board.size_of(shrimp), board.chamber_of(shrimp), to)
}

// The cost that's worked out beforehand is just what the real meal takes away.
pub proof fn the_cost_is_exact(board: Board, shrimp: Shrimp, to: Chamber) {
  claim if cost_of_meal(board, shrimp) returns cost
      and board.after(shrimp.team, :eat(shrimp)) returns fed {
    cost.has(to) == (can_reach(board, shrimp, to) and not can_reach(fed, shrimp, to))
  }
}

// Returns those of `kept` that a shrimp has no route to in time, once its meal has used a turn.
fn missed_after_meal(
  board: Board,
  turns_left: Size,
  shrimp: Shrimp,
  kept: [Chamber],
) -> List<Chamber> {
  fed = board.after(shrimp.team, :eat(shrimp))
  turns = turns_for(shrimp.team, turns_left) - 1
  kept.filter(to => not (routes.shortest(fed, shrimp, to) is some(stops) and stops.size <= turns))
}

pub fn meal_warning(board: Board, turns_left: Size, shrimp: Shrimp) -> Text {
  // It gives this shrimp's size after the meal, and the whole of this meal's cost.
  claim {
    growth = "from size {board.size_of(shrimp)} to {board.size_after_meal(shrimp)}"
    cost = "\n  Put out of reach: {letters(cost_of_meal(board, shrimp))}\n"
    result.starts_with("{shrimp.label} would grow {growth}, and can never shrink.{cost}")
  }

  from = board.chamber_of(shrimp)
  grown = board.size_after_meal(shrimp)
  kept = reach.region(board.sponge, grown, from).chambers()
  var outcome = if kept == [from] {
    "{shrimp.label} would be shut in {from.letter()} for the rest of the game."
  } else {
    "Still in reach: {letters(kept)}"
  }

  missed = missed_after_meal(board, turns_left, shrimp, kept)
  if not missed.is_empty() {
    outcome += "\n  Of those, blocked by rivals or too far for the turns left: {letters(missed)}"
  }

  """
    {shrimp.label} would grow from size {board.size_of(shrimp)} to {grown}, and can never shrink.
      Put out of reach: {letters(cost_of_meal(board, shrimp))}
      {outcome}
    Eat? (yes or no)
    """
}

// Says where one shrimp can swim this turn, and what it could reach at each size.
pub fn about_shrimp(board: Board, shrimp: Shrimp) -> Text {
  from = board.chamber_of(shrimp)
  stops = Chamber.all.filter(to => board.refusal(shrimp.team, :swim(shrimp, to)) is none)
  var text = "{shrimp.label} is size {board.size_of(shrimp)}, in {from.letter()}."
  text += "\n  One swim away:      {letters(stops)}"
  for size in sizes.filter(size => size >= board.size_of(shrimp)) {
    text += "\n  In reach at size {size}: {letters(reach.region(board.sponge, size, from).chambers())}"
  }

  text
}

// Lists the parts that the sponge falls into at each size.
pub fn reach_by_size(sponge: Sponge) -> Text {
  var text = "A shrimp can't leave its group. In a chamber that isn't listed, it's shut in."
  for size in sizes {
    var groups = List<Text>()
    for from in Chamber.all {
      group = reach.region(sponge, size, from).chambers()
      if group.size > 1 { groups.push_unique("[{letters(group)}]") }
    }

    listed = if groups.is_empty() { "too big for every door" } else { groups.join(" ") }
    text += "\n  Size {size}: {listed}"
  }

  text
}

// Gives a shrimp's shortest route to a chamber, or the reason that it has none.
pub fn route(board: Board, turns_left: Size, shrimp: Shrimp, to: Chamber) -> Text {
  // The route that's proved legal and shortest is the one that's shown, with its length.
  claim if routes.shortest(board, shrimp, to) is some(found) and not found.is_empty() {
    heading = "{shrimp.label} gets to {to.letter()} in {found.size.with_noun("turn")}"
    result.starts_with("{heading}: {letters(found)}.")
  }

  stops = routes.shortest(board, shrimp, to) else {
    fits = reach.region(board.sponge, board.size_of(shrimp), board.chamber_of(shrimp)).has(to)
    if not fits { return narration.explain(board, :no_route(shrimp, to)) }
    return "Larger rivals block {shrimp.label}'s way to {to.letter()}."
  }

  if stops.is_empty() { return narration.explain(board, :already_there(shrimp)) }
  turns = stops.size.with_noun("turn")
  late = if stops.size > turns_for(shrimp.team, turns_left) { " That's too late." } else { "" }
  "{shrimp.label} gets to {to.letter()} in {turns}: {letters(stops)}.{late}"
}

fn pair_or_cannot(pair: Pair?) -> Text {
  pair.map(found => "{found.turns} ({found.first.label} {found.second.label})") else "can't"
}

// Returns none if neither team could hold the chamber in time.
fn plan_line(view: View, chamber: Chamber) -> Text? {
  yours = pairs.quickest(view.board, turns_for(:player, view.turns_left), :player, chamber)
  theirs = pairs.quickest(view.board, turns_for(:computer, view.turns_left), :computer, chamber)
  if yours is none and theirs is none { return none }

  worth = known_worth(view, chamber)
  "{chamber.letter()} {worth}: you {pair_or_cannot(yours)}, computer {pair_or_cannot(theirs)}"
}

// Says how soon each team could hold each chamber.
pub fn plan(game: Game) -> Text {
  // A shove or a meal may beat these counts, so they never come without saying what's counted.
  claim result.contains("by swimming alone")

  view = game.view(:player)

  // The sort is stable, so ties go by letter. A chamber that hasn't been scouted comes last.
  richest_first = Chamber.all.sorted_by(chamber => -(view.worths[Int(chamber)] else 0))
  lines = richest_first.filter_map(chamber => plan_line(view, chamber))
  listed = if lines.is_empty() { "none" } else { lines.join("\n  ") }
  "Turns to hold each chamber by swimming alone, if the other team stays still:\n  {listed}"
}

// A worth that the player hasn't scouted makes no difference to the plan, or to its order.
pub proof fn the_plan_cannot_peek(one: Game, other: Game) {
  require one.view(:player) == other.view(:player)

  claim plan(one) == plan(other)
}

// Names the player's shrimp that share this one's chamber and size, and so its danger.
fn lookalikes(board: Board, shrimp: Shrimp) -> Text {
  claim if shrimp.team == :player { result.contains(shrimp.label) }

  alike = Team.player.members().filter(one => {
    board.chamber_of(one) == board.chamber_of(shrimp)
      and board.size_of(one) == board.size_of(shrimp)
  })

  var names = ""
  for at, one in alike {
    invariant if alike[..at].has(shrimp) { names.contains(shrimp.label) }

    if at > 0 { names += " " }
    names += one.label
  }

  names
}

spec fn gives_one_turn(line: Str, victim: Shrimp) -> Bool {
  line.contains(victim.label) and line.ends_with(" can shove in 1 turn.")
}

// Returns none if no rival could shove this shrimp in time.
fn threat_line(board: Board, turns_left: Size, victim: Shrimp) -> Text? {
  claim if turns_left > 1 and threats.is_exposed(board, victim) {
    result is some(line) and gives_one_turn(line, victim)
  }

  threat = try threats.soonest(board, turns_for(:computer, turns_left), victim)
  names = lookalikes(board, victim)
  place = board.chamber_of(victim).letter()
  how = if board.size_of(threat.rival) > board.size_of(victim) { "" } else { ", by eating" }
  "{names} in {place}: {threat.rival.label} can shove in {threat.turns.with_noun("turn")}{how}."
}

// Shrimp that are in the same danger get the same line, which is only listed once.
fn threat_lines(board: Board, turns_left: Size) -> List<Text> {
  claim every victim: Shrimp {
    if turns_left > 1 and threats.is_exposed(board, victim) {
      result.any(line => gives_one_turn(line, victim))
    }
  }

  victims = Team.player.members()
  var lines = List<Text>()
  for at, victim in victims {
    invariant every done in victims[..at] {
      if turns_left > 1 and threats.is_exposed(board, done) {
        lines.any(line => gives_one_turn(line, done))
      }
    }

    if threat_line(board, turns_left, victim) is some(line) { lines.push_unique(line) }
  }

  lines
}

// Names the rival that could soonest shove each of the player's shrimp.
pub fn threat_report(board: Board, turns_left: Size) -> Text {
  claim if not threat_lines(board, turns_left).is_empty() {
    result == threat_lines(board, turns_left).join("\n")
  }

  lines = threat_lines(board, turns_left)
  if lines.is_empty() {
    return "No rival acting alone can shove your shrimp in time."
  }

  lines.join("\n")
}
