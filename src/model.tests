// Compares the board and the scoring with a plain model of the rules, as the manual words them.
import sim
import ./board { Action, Board, Food }
import ./fixtures { Walls }
import ./scoring
import ./shrimp { Body, Shrimp, Team }
import ./sponge { Chamber }

// Chambers are numbered from 0 to 14. Shrimp 0 to 4 are in team 0, and 5 to 9 are in team 1.
data Model { walls: Walls, places: List<Int>, sizes: List<Int>, meals: List<Int> }

fn Model.width(self, one: Int, other: Int) -> Int {
  low = min(one, other)
  match (one - other).abs() {
    1 if low % 5 != 4 => @walls.east[low]
    5 => @walls.south[low]
    else => 0
  }
}

fn Model.can_swim(self, size: Int, from: Int, to: Int, steps: Int) -> Bool {
  if from == to { return true }
  if steps == 0 { return false }
  for next in 0..15 {
    if @width(from, next) >= size and @can_swim(size, next, to, steps - 1) { return true }
  }

  false
}

fn Model.swim(edit self, who: Int, to: Int) -> Bool {
  size = @sizes[who]
  if @places[who] == to or not @can_swim(size, @places[who], to, max(4 - size, 1)) { return false }
  for other in 0..10 {
    if other / 5 != who / 5 and @places[other] == to and @sizes[other] > size { return false }
  }

  @places[who] = to
  true
}

fn Model.eat(edit self, who: Int) -> Bool {
  if @meals[@places[who]] == 0 or @sizes[who] == 5 { return false }
  @sizes[who] = min(@sizes[who] + @meals[@places[who]], 5)
  @meals[@places[who]] = 0
  true
}

fn Model.shove(edit self, who: Int, victim: Int, to: Int) -> Bool {
  if victim / 5 == who / 5 or @sizes[victim] >= @sizes[who] { return false }
  if @width(@places[victim], to) < @sizes[victim] { return false }
  if @places[who] != @places[victim] and not @swim(who, @places[victim]) { return false }
  @places[victim] = to
  true
}

// Returns whether the action was allowed.
fn Model.play(edit self, team: Int, action: Action) -> Bool {
  match action {
    :swim(who, to) => Int(who) / 5 == team and @swim(Int(who), Int(to))
    :eat(who) => Int(who) / 5 == team and @eat(Int(who))
    :shove(who, victim, to) => Int(who) / 5 == team and @shove(Int(who), Int(victim), Int(to))
    :pass => true
  }
}

fn Model.weight(self, team: Int, place: Int) -> Int {
  var present = List<Int>()
  for who in 0..10 {
    if who / 5 == team and @places[who] == place { present.push(@sizes[who]) }
  }

  if present.size < 2 { 0 } else { present.sorted().last_items(2).sum() }
}

// Most choices are among a few chambers, so that shrimp often meet.
fn some_chamber() -> Chamber {
  if Sim.below(3) == 0 {
    sim.one_of(Chamber.all)
  } else {
    sim.one_of([Chamber.c, Chamber.g, Chamber.h])
  }
}

fn some_action() -> Action {
  who = sim.one_of(Shrimp.all)
  match Sim.below(8) {
    0 => :eat(who)
    1 | 2 => :swim(who, some_chamber())
    else => :shove(who, sim.one_of(Shrimp.all), some_chamber())
  }
}

test "the rules agree with the model, on any sponge" (walls: Walls) {
  var bodies = [Body { chamber: :a }; 10]
  for edit body in bodies {
    body = Body { chamber: some_chamber(), size: 1 + Sim.below(3) }
  }

  var board = Board(walls.sponge(), bodies)
  var model = Model {
    walls,
    places: bodies.map(body => Int(body.chamber)),
    sizes: bodies.map(body => Int(body.size)),
    meals: List.filled_by(15, _ => Sim.below(3)),
  }

  for at, growth in model.meals {
    if growth > 0 {
      board.put_food(Chamber.all[at], if growth == 1 { Food.crumb } else { Food.feast })
    }
  }

  for _ in 0..200 {
    team = sim.one_of(Team.all)
    action = some_action()
    if model.play(Int(team), action) {
      board.play(team, action)
    } else {
      expect board.play(team, action) fails _
    }

    expect Shrimp.all.map(one => Int(board.chamber_of(one))) == model.places
    expect Shrimp.all.map(one => Int(board.size_of(one))) == model.sizes
    for at, chamber in Chamber.all {
      is_heavier = model.weight(Int(team), at) > model.weight(1 - Int(team), at)
      expect scoring.holds(board, team, chamber) == is_heavier
    }
  }
}
