// Compares the board, the scoring and the counts of turns with a plain model of the rules, as the
// manual, README.md and NOTES.md word them.
import sim
import ./advice/meal_warning { meal_warning }
import ./advice/plan_report { plan_report }
import ./advice/route_report { route_report }
import ./advice/threat_report { threat_report }
import ./board { Action, Board, Food }
import ./fixtures { Walls }
import ./game { Game }
import ./scoring { Worths }
import ./shrimp { Body, Shrimp, Team }
import ./sponge { Chamber }

// Chambers are numbered from 0 to 14. Shrimp 0 to 4 are in team 0, and 5 to 9 are in team 1.
data Model { walls: Walls, places: List<Int>, sizes: List<Int>, meals: List<Int> }

fn Model.width(self, one: Int, other: Int) -> Int {
  low = min(one, other)
  match (one - other).abs() {
    1 if low % 5 != 4 => @walls.east[low]
    5 => @walls.south[low]
    else => 0
  }
}

fn Model.can_swim(self, size: Int, from: Int, to: Int, steps: Int) -> Bool {
  if from == to { return true }
  if steps == 0 { return false }
  for next in 0..15 {
    if @width(from, next) >= size and @can_swim(size, next, to, steps - 1) { return true }
  }

  false
}

fn Model.swim(edit self, who: Int, to: Int) -> Bool {
  size = @sizes[who]
  if @places[who] == to or not @can_swim(size, @places[who], to, max(4 - size, 1)) { return false }
  for other in 0..10 {
    if other / 5 != who / 5 and @places[other] == to and @sizes[other] > size { return false }
  }

  @places[who] = to
  true
}

fn Model.eat(edit self, who: Int) -> Bool {
  if @meals[@places[who]] == 0 or @sizes[who] == 5 { return false }
  @sizes[who] = min(@sizes[who] + @meals[@places[who]], 5)
  @meals[@places[who]] = 0
  true
}

fn Model.shove(edit self, who: Int, victim: Int, to: Int) -> Bool {
  if victim / 5 == who / 5 or @sizes[victim] >= @sizes[who] { return false }
  if @width(@places[victim], to) < @sizes[victim] { return false }
  if @places[who] != @places[victim] and not @swim(who, @places[victim]) { return false }
  @places[victim] = to
  true
}

// Returns whether the action was allowed.
fn Model.play(edit self, team: Int, action: Action) -> Bool {
  match action {
    :swim(who, to) => Int(who) / 5 == team and @swim(Int(who), Int(to))
    :eat(who) => Int(who) / 5 == team and @eat(Int(who))
    :shove(who, victim, to) => Int(who) / 5 == team and @shove(Int(who), Int(victim), Int(to))
    :pass => true
  }
}

fn Model.weight(self, team: Int, place: Int) -> Int {
  var present = List<Int>()
  for who in 0..10 {
    if who / 5 == team and @places[who] == place { present.push(@sizes[who]) }
  }

  if present.size < 2 { 0 } else { present.sorted().last_items(2).sum() }
}

// Most choices are among a few chambers, so that shrimp often meet.
fn some_chamber() -> Chamber {
  if Sim.below(3) == 0 {
    sim.one_of(Chamber.all)
  } else {
    sim.one_of([Chamber.c, Chamber.g, Chamber.h])
  }
}

fn some_action() -> Action {
  who = sim.one_of(Shrimp.all)
  match Sim.below(8) {
    0 => :eat(who)
    1 | 2 => :swim(who, some_chamber())
    else => :shove(who, sim.one_of(Shrimp.all), some_chamber())
  }
}

// Scatters shrimp and food, in the same way on a board and in a model.
fn some_position(walls: Walls) -> (Board, Model) {
  var bodies = [Body { chamber: :a }; 10]
  for edit body in bodies {
    body = Body { chamber: some_chamber(), size: 1 + Sim.below(3) }
  }

  var board = Board(walls.sponge(), bodies)
  model = Model {
    walls,
    places: bodies.map(body => Int(body.chamber)),
    sizes: bodies.map(body => Int(body.size)),
    meals: List.filled_by(15, _ => Sim.below(3)),
  }

  for at, growth in model.meals {
    if growth > 0 {
      board.put_food(Chamber.all[at], if growth == 1 { Food.crumb } else { Food.feast })
    }
  }

  (board, model)
}

test "the rules agree with the model, on any sponge" (walls: Walls) {
  var (board, model) = some_position(walls)
  for _ in 0..200 {
    team = sim.one_of(Team.all)
    action = some_action()
    if model.play(Int(team), action) {
      board.play(team, action)
    } else {
      expect board.play(team, action) fails _
    }

    expect Shrimp.all.map(one => Int(board.chamber_of(one))) == model.places
    expect Shrimp.all.map(one => Int(board.size_of(one))) == model.sizes
    for at, chamber in Chamber.all {
      is_heavier = model.weight(Int(team), at) > model.weight(1 - Int(team), at)
      expect scoring.holds(board, team, chamber) == is_heavier
    }
  }
}

const names = ["Pip", "Qiu", "Roo", "Sal", "Tam", "VEX", "WUB", "XAN", "UMA", "ZED"]
const alphabetically = [[0, 1, 2, 3, 4], [8, 5, 6, 7, 9]]

fn letter(place: Int) -> Text { "{"ABCDEFGHIJKLMNO".char_list()[place]}" }

fn in_words(turns: Int) -> Text {
  if turns == 1 { "1 turn" } else { "{turns} turns" }
}

// On the player's turn in a round, these are the game's turns left, and each team's.
fn clock(round: Int) -> (Size, [Int; 2]) { (33 - 2 * round, [17 - round, 16 - round]) }

// Tries lists of stops, shortest first and then alphabetically, and keeps the first to each
// chamber.
fn Model.routes(self, who: Int) -> Map<Int, List<Int>> {
  var found = Map.of_pairs([(@places[who], List<Int>())]), waiting: List<Model> = [self]
  while not waiting.is_empty() {
    model = waiting.remove(0)
    for to in 0..15 {
      var next = model
      if found.has(to) or not next.swim(who, to) { continue }
      found[to] = found[model.places[who]] + [to]
      waiting.push(next)
    }
  }

  found
}

// The chambers that the shrimp could swim to, if it had the sponge to itself.
fn Model.reach(self, who: Int) -> List<Int> {
  Model { ..self, sizes: List.filled(10, @sizes[who]) }.routes(who).keys().sorted()
}

test "route agrees with the model" (walls: Walls, shrimp: Shrimp) {
  (board, model) = some_position(walls)
  (turns_left, turns) = clock(16 - Sim.below(4))
  who = Int(shrimp)
  routes = model.routes(who)
  reach = model.reach(who)
  for to in 0..15 {
    expected = if model.places[who] == to {
      "{names[who]} is already there."
    } else if routes.get(to) is some(stops) {
      listed = stops.map(stop => letter(stop)).join(" ")
      late = if stops.size <= turns[who / 5] { "" } else { " That's too late." }
      "{names[who]} gets to {letter(to)} in {in_words(stops.size)}: {listed}.{late}"
    } else if reach.has(to) {
      "Larger rivals block {names[who]}'s way to {letter(to)}."
    } else {
      "{names[who]} (size {model.sizes[who]}) is too big for every way to {letter(to)}."
    }

    expect route_report(board, turns_left, shrimp, Chamber.all[to]) == expected
  }
}

test "the warning's line on rivals and turns agrees with the model" (walls: Walls) {
  var (board, model) = some_position(walls)
  (turns_left, turns) = clock(16 - Sim.below(6))
  who = Sim.below(5)
  if not model.eat(who) { return }

  routes = model.routes(who)
  missed = model.reach(who).filter(to => not routes.has(to) or 1 + routes[to].size > turns[0])
  listed = missed.map(to => letter(to)).join(" ")
  line = "  Of those, blocked by rivals or too far for the turns left: {listed}\n"
  expect meal_warning(board, turns_left, Shrimp.all[who]).lines()[3..].join("\n")
    == "{if missed.is_empty() { "" } else { line }}Eat? (yes or no)"
}

fn Model.best_pair(self, routes: [Map<Int, List<Int>>], team: Int, to: Int, limit: Int) -> Text {
  for turns in 0..=limit {
    for weight in reverse @weight(1 - team, to) + 1..11 {
      for at, one in alphabetically[team] {
        for other in alphabetically[team][at + 1..] {
          if @sizes[one] + @sizes[other] == weight
              and routes[one].get(to) is some(first)
              and routes[other].get(to) is some(second)
              and first.size + second.size == turns {
            return "{turns} ({names[one]} {names[other]})"
          }
        }
      }
    }
  }

  "can't"
}

test "plan agrees with the model" (walls: Walls, worths: Worths) {
  (board, model) = some_position(walls)
  (turns_left, turns) = clock(16 - Sim.below(8))
  var game = Game(board, worths)
  while game.turns_left > turns_left { game.play(:pass) }

  routes = List.filled_by(10, who => model.routes(who))
  known = game.view(:player).worths
  var lines = List<Text>()
  for worth in reverse 0..10 {
    for to in 0..15 {
      if (known[to] else 0) != worth { continue }
      yours = model.best_pair(routes, 0, to, turns[0])
      theirs = model.best_pair(routes, 1, to, turns[1])
      if yours == "can't" and theirs == "can't" { continue }
      shown = if worth == 0 { "?" } else { "{worth}pt" }
      lines.push("  {letter(to)} {shown}: you {yours}, computer {theirs}")
    }
  }

  if lines.is_empty() { lines.push("  none") }
  expect plan_report(game).lines()[1..].join("\n") == lines.join("\n")
}

// Lists all that could become of the model after one more swim or meal by this shrimp.
fn Model.choices(self, who: Int) -> List<Model> {
  var choices = List<Model>(), fed = self
  if fed.eat(who) { choices.push(fed) }
  for to in 0..15 {
    var moved = self
    if moved.swim(who, to) { choices.push(moved) }
  }

  choices
}

fn Model.could_shove(self, who: Int, victim: Int) -> Bool {
  var trial = self
  for to in 0..15 {
    if trial.shove(who, victim, to) { return true }
  }

  false
}

fn Model.threats(self, limit: Int) -> Text {
  // These are where each rival could have got to by this turn, and the first threat to each victim.
  var futures = List.filled(10, Set.of([self])), first = Map<Int, Text>()
  for turn in 1..=limit {
    for who in alphabetically[1] {
      if turn > 1 {
        futures[who] = Set.of(futures[who].keys().flat_map(one => one.choices(who)))
      }

      for victim in 0..5 {
        if first.has(victim) or not futures[who].any(one => one.could_shove(who, victim)) {
          continue
        }

        how = if @sizes[who] <= @sizes[victim] { ", by eating" } else { "" }
        first[victim] =
          "{letter(@places[victim])}: {names[who]} can shove in {in_words(turn)}{how}."
      }
    }
  }

  var groups = Map<(Int, Int, Text), Text>()
  for victim in first.keys().sorted() {
    groups.get_or_insert((@places[victim], @sizes[victim], first[victim]), "") += "{names[victim]} "
  }

  if groups.is_empty() {
    return "No rival acting alone can shove your shrimp in time."
  }

  groups.map((key, listed) => "{listed}in {key.2}").sorted().join("\n")
}

test "threats agrees with the model" (walls: Walls) {
  (board, model) = some_position(walls)
  (turns_left, turns) = clock(16 - Sim.below(6))
  expect threat_report(board, turns_left) == model.threats(turns[1])
}
