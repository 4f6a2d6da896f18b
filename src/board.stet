// Where the shrimp and the food are, and the rules for swimming, eating and shoving. Only this
// module can move a shrimp or change its size, so the claims on Board cover both teams.
import ./reach
import ./shrimp { Body, Shrimp, Team, shrimp_count, speed }
import ./sponge { BodySize, Chamber, Sponge, chamber_count, largest_size }

pub table Food | growth: Int {
  crumb        | 1
  feast        | 2
}

pub type Action =
  | swim(shrimp: Shrimp, to: Chamber)
  | eat(shrimp: Shrimp)
  | shove(shrimp: Shrimp, victim: Shrimp, to: Chamber)
  | pass

// Why the rules don't allow an action.
pub type Refusal =
  | not_yours(Shrimp)
  | already_there(Shrimp)
  | no_route(Shrimp, Chamber)
  | too_far(Shrimp, Chamber)
  | guarded(Shrimp, Chamber)
  | no_food(Shrimp)
  | fully_grown(Shrimp)
  | teammate(Shrimp)
  | not_larger(shover: Shrimp, victim: Shrimp)
  | does_not_fit(victim: Shrimp, to: Chamber)

pub type Board {
  pub readonly sponge: Sponge,
  bodies: [Body; shrimp_count],
  larder: [Food?; chamber_count],
}
  claim every pub method { nobody_shrank(old self, self) }
  claim every pub method { everybody_fitted(old self, self) }

pub spec fn nobody_shrank(was: Board, now: Board) -> Bool {
  every one: Shrimp { now.size_of(one) >= was.size_of(one) }
}

// The openings are the same, and each shrimp had a way to where it is now, of at most one swim and
// with no opening smaller than itself.
pub spec fn everybody_fitted(was: Board, now: Board) -> Bool {
  now.sponge == was.sponge and every one: Shrimp {
    size = now.size_of(one)
    reach.has_route_within(now.sponge, size, was.chamber_of(one), now.chamber_of(one), speed(size))
  }
}

// What the manual allows. It's kept apart from `refusal`, so that a slip there can't change both.
pub spec fn is_legal(board: Board, team: Team, action: Action) -> Bool {
  match action {
    :swim(shrimp, to) => shrimp.team == team and may_swim(board, shrimp, to)
    :eat(shrimp) => shrimp.team == team
      and board.food_in(board.chamber_of(shrimp)) is not none
      and board.size_of(shrimp) < 5
    :shove(shrimp, victim, to) => {
      place = board.chamber_of(victim)
      shrimp.team == team
        and victim.team != team
        and board.size_of(shrimp) > board.size_of(victim)
        and (board.chamber_of(shrimp) == place or may_swim(board, shrimp, place))
        and to != place
        and board.sponge.width(place, to) >= board.size_of(victim)
    }
    :pass => true
  }
}

spec fn may_swim(board: Board, shrimp: Shrimp, to: Chamber) -> Bool {
  size = board.size_of(shrimp)
  from = board.chamber_of(shrimp)
  to != from
    and reach.has_route_within(board.sponge, size, from, to, max(4 - size, 1))
    and every rival: Shrimp {
      if rival.team != shrimp.team and board.chamber_of(rival) == to {
        board.size_of(rival) <= size
      }
    }
}

// The action had its whole effect, on the shrimp and on the food, and nothing else changed.
pub spec fn was_carried_out(was: Board, action: Action, now: Board) -> Bool {
  now.sponge == was.sponge
    and every one: Shrimp {
      now.chamber_of(one) == match action {
        :swim(shrimp, to) if shrimp == one => to
        :shove(_, victim, to) if victim == one => to
        :shove(shrimp, victim, _) if shrimp == one => was.chamber_of(victim)
        else => was.chamber_of(one)
      }
    }
    and every one: Shrimp {
      now.size_of(one)
        == if action == :eat(one) { was.size_after_meal(one) } else { was.size_of(one) }
    }
    and every chamber: Chamber {
      is_eaten = action is :eat(shrimp) and was.chamber_of(shrimp) == chamber
      now.food_in(chamber) == if is_eaten { none } else { was.food_in(chamber) }
    }
}

// The board as it would be with one shrimp somewhere else, and every other where it is.
pub spec fn with_shrimp_in(board: Board, shrimp: Shrimp, chamber: Chamber) -> Board {
  var moved = board
  moved.bodies[Int(shrimp)].chamber = chamber
  moved
}

// That's just the board that a real swim leads to.
pub proof fn a_swim_only_moves_the_swimmer(board: Board, shrimp: Shrimp, to: Chamber) {
  claim if board.after(shrimp.team, :swim(shrimp, to)) returns next {
    next == with_shrimp_in(board, shrimp, to)
  }
}

pub fn Board.new(sponge: Sponge, bodies: [Body; shrimp_count]) -> Board {
  Board { sponge, bodies, larder: [none; chamber_count] }
}

pub fn Board.size_of(self, shrimp: Shrimp) -> BodySize { @bodies[Int(shrimp)].size }
pub fn Board.chamber_of(self, shrimp: Shrimp) -> Chamber { @bodies[Int(shrimp)].chamber }
pub fn Board.food_in(self, chamber: Chamber) -> Food? { @larder[Int(chamber)] }

// Replaces any food that's already there.
pub fn Board.put_food(edit self, chamber: Chamber, food: Food) { @larder[Int(chamber)] = food }

// Whether a larger rival is in the chamber. The shrimp may slip through it, but not stop there.
pub fn Board.is_guarded_against(self, shrimp: Shrimp, chamber: Chamber) -> Bool {
  Shrimp.all.any(other => {
    other.team != shrimp.team
      and @chamber_of(other) == chamber
      and @size_of(other) > @size_of(shrimp)
  })
}

// Returns the size that the food would bring a shrimp to. Growth stops at the largest size.
pub fn Food.grows(self, size: BodySize) -> BodySize { min(size + @growth, largest_size) }

pub fn Board.size_after_meal(self, shrimp: Shrimp) -> BodySize {
  claim result == match @food_in(@chamber_of(shrimp)) {
    some(:crumb) => min(@size_of(shrimp) + 1, 5)
    some(:feast) => min(@size_of(shrimp) + 2, 5)
    none => @size_of(shrimp)
  }

  food = @food_in(@chamber_of(shrimp)) else return @size_of(shrimp)
  food.grows(@size_of(shrimp))
}

fn Board.swim_refusal(self, shrimp: Shrimp, to: Chamber) -> Refusal? {
  from = @chamber_of(shrimp)
  size = @size_of(shrimp)
  if from == to { return :already_there(shrimp) }
  if not reach.within(@sponge, size, from, speed(size)).has(to) {
    has_longer_route = reach.region(@sponge, size, from).has(to)
    return if has_longer_route { :too_far(shrimp, to) } else { :no_route(shrimp, to) }
  }

  if @is_guarded_against(shrimp, to) { return :guarded(shrimp, to) }
  none
}

fn Board.meal_refusal(self, shrimp: Shrimp) -> Refusal? {
  if @food_in(@chamber_of(shrimp)) is none { return :no_food(shrimp) }
  if @size_of(shrimp) == largest_size { return :fully_grown(shrimp) }
  none
}

fn Board.shove_refusal(self, shrimp: Shrimp, victim: Shrimp, to: Chamber) -> Refusal? {
  if victim.team == shrimp.team { return :teammate(victim) }
  if @size_of(victim) >= @size_of(shrimp) { return :not_larger(shrimp, victim) }
  if @chamber_of(victim) == to { return :already_there(victim) }
  if not @sponge.admits(@size_of(victim), @chamber_of(victim), to) {
    return :does_not_fit(victim, to)
  }

  // The shover can swim up to its victim in the same turn.
  if @chamber_of(shrimp) == @chamber_of(victim) { return none }
  @swim_refusal(shrimp, @chamber_of(victim))
}

// Returns none if the team may take this action.
pub fn Board.refusal(self, team: Team, action: Action) -> Refusal? {
  claim (result is none) == is_legal(self, team, action)

  match action {
    :swim(shrimp, _) | :eat(shrimp) | :shove(shrimp, _, _) if shrimp.team != team =>
      :not_yours(shrimp)
    :swim(shrimp, to) => @swim_refusal(shrimp, to)
    :eat(shrimp) => @meal_refusal(shrimp)
    :shove(shrimp, victim, to) => @shove_refusal(shrimp, victim, to)
    :pass => none
  }
}

pub fn Board.play(edit self, team: Team, action: Action) {
  claim fails == ((old self).refusal(team, action) is not none)
  claim if fails { self == old self }

  // Every legal action is accepted, and no other.
  claim succeeds == is_legal(old self, team, action)
  claim if succeeds { was_carried_out(old self, action, self) }

  // A shrimp only grows when its own team tells it to eat.
  claim every one: Shrimp {
    if @size_of(one) != (old self).size_of(one) { action == :eat(one) and one.team == team }
  }

  // A team can only move a rival by getting a larger shrimp into its chamber, and only through
  // one opening that the rival fits.
  claim every one: Shrimp {
    from = (old self).chamber_of(one)
    if one.team != team and @chamber_of(one) != from {
      action is :shove(shover, _, _)
        and shover.team == team
        and @chamber_of(shover) == from
        and @size_of(shover) > @size_of(one)
        and @sponge.width(from, @chamber_of(one)) >= @size_of(one)
    }
  }

  if @refusal(team, action) is some(reason) { fail reason }
  match action {
    :swim(shrimp, to) => @bodies[Int(shrimp)].chamber = to
    :shove(shrimp, victim, to) => {
      @bodies[Int(shrimp)].chamber = @chamber_of(victim)
      @bodies[Int(victim)].chamber = to
    }
    :eat(shrimp) => {
      @bodies[Int(shrimp)].size = @size_after_meal(shrimp)
      @larder[Int(@chamber_of(shrimp))] = none
    }
    :pass => {}
  }
}

// Returns the board that a legal action would lead to.
pub fn Board.after(self, team: Team, action: Action) -> Board {
  var next = self
  next.play(team, action) catch _ { panic("the action isn't legal") }
  next
}
