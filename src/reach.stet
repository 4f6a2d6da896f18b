// Where a shrimp of each size can get to. Only the openings count here, and not other shrimp.
import ./sponge { BodySize, Chamber, Sponge, chamber_count }

// Whether a route of at most `steps` openings joins two chambers, with none narrower than `size`.
pub spec fn has_route_within(
  sponge: Sponge,
  size: Int,
  from: Chamber,
  to: Chamber,
  steps: Int,
) -> Bool {
  decreases steps

  if steps <= 0 { return from == to }
  has_route_within(sponge, size, from, to, steps - 1) or any via: Chamber {
    has_route_within(sponge, size, from, via, steps - 1) and sponge.width(via, to) >= size
  }
}

// A number of steps that isn't limited to 64 bits.
spec data Length { steps: Int }

// Whether there's such a route of any length.
pub spec fn has_route(sponge: Sponge, size: Int, from: Chamber, to: Chamber) -> Bool {
  any length: Length { has_route_within(sponge, size, from, to, length.steps) }
}

// A set of chambers.
pub type Region { members: [Bool; chamber_count] }

fn Region.only(chamber: Chamber) -> Region {
  var members = [false; chamber_count]
  members[Int(chamber)] = true
  Region { members }
}

pub fn Region.has(self, chamber: Chamber) -> Bool { @members[Int(chamber)] }
pub fn Region.chambers(self) -> List<Chamber> { Chamber.all.filter(chamber => @has(chamber)) }

spec fn Region.opens_into(self, sponge: Sponge, size: Int, to: Chamber) -> Bool {
  any via: Chamber { @has(via) and sponge.width(via, to) >= size }
}

// Returns this region, with the chambers that are one opening away from it.
fn Region.spread(self, sponge: Sponge, size: BodySize) -> Region {
  claim every to: Chamber {
    result.has(to) == (@has(to) or @opens_into(sponge, size, to))
  }

  var members = @members
  for at, to in Chamber.all {
    invariant every chamber: Chamber {
      members[Int(chamber)]
        == (@has(chamber) or (Int(chamber) < at and @opens_into(sponge, size, chamber)))
    }

    if Chamber.all.any(via => @has(via) and sponge.admits(size, via, to)) {
      members[Int(to)] = true
    }
  }

  Region { members }
}

// Returns the chambers that a shrimp can get to through at most `steps` openings.
pub fn within(sponge: Sponge, size: BodySize, from: Chamber, steps: Size) -> Region {
  claim every to: Chamber {
    result.has(to) == has_route_within(sponge, size, from, to, steps)
  }

  var region = Region.only(from)
  for done in 0..steps {
    invariant every to: Chamber {
      region.has(to) == has_route_within(sponge, size, from, to, done)
    }

    region = region.spread(sponge, size)
  }

  region
}

// Returns all the chambers that a shrimp can ever get to at this size.
pub fn region(sponge: Sponge, size: BodySize, from: Chamber) -> Region {
  claim every to: Chamber { result.has(to) == has_route(sponge, size, from, to) }

  var found = Region.only(from)
  spec var steps = 0
  loop {
    invariant every to: Chamber {
      found.has(to) == has_route_within(sponge, size, from, to, steps)
    }

    wider = found.spread(sponge, size)
    if wider == found {
      proof any_length_will_do(sponge, size, from, Length { steps })
      prove every length: Length {
        every to: Chamber {
          if has_route_within(sponge, size, from, to, length.steps) { found.has(to) }
        }
      } by {
        no_route_leaves(found, sponge, size, from, length.steps)
      }

      return found
    }

    found = wider
    spec steps += 1
  }
}

proof fn any_length_will_do(sponge: Sponge, size: Int, from: Chamber, length: Length) {
  claim every to: Chamber {
    if has_route_within(sponge, size, from, to, length.steps) { has_route(sponge, size, from, to) }
  }
}

// If no opening that's wide enough leads out of a region, then no route of any length does.
proof fn no_route_leaves(closed: Region, sponge: Sponge, size: Int, from: Chamber, steps: Int) {
  require closed.has(from)
  require every via: Chamber {
    every to: Chamber {
      if closed.has(via) and sponge.width(via, to) >= size { closed.has(to) }
    }
  }

  claim every to: Chamber {
    if has_route_within(sponge, size, from, to, steps) { closed.has(to) }
  }

  if steps > 0 { no_route_leaves(closed, sponge, size, from, steps - 1) }
}

// Returns the chambers that a shrimp in `from` gives up by growing from `size` to `grown`.
pub fn lost_by_growing(
  sponge: Sponge,
  from: Chamber,
  size: BodySize,
  grown: BodySize,
) -> List<Chamber> {
  claim every to: Chamber {
    result.has(to) == (has_route(sponge, size, from, to) and not has_route(sponge, grown, from, to))
  }

  now = region(sponge, size, from)
  later = region(sponge, grown, from)
  Chamber.all.filter(chamber => now.has(chamber) and not later.has(chamber))
}
