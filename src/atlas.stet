// The computer's map of what each size can reach, and how soon. It's worked out once, because a
// search asks the same questions many thousands of times.
import ./reach
import ./shrimp { speed }
import ./sponge { BodySize, Chamber, Sponge, chamber_count, largest_size, sizes }

// Indexed by size, then where from, and then where to.
pub type Atlas { turns: List<List<List<Int?>>> }

fn turns_from(sponge: Sponge, size: BodySize, from: Chamber) -> List<Int?> {
  after =
    List.filled_by(chamber_count, turns => reach.within(sponge, size, from, turns * speed(size)))
  Chamber.all.map(to => after.find_where(region => region.has(to)))
}

pub fn Atlas.new(sponge: Sponge) -> Atlas {
  Atlas { turns: sizes.map(size => Chamber.all.map(from => turns_from(sponge, size, from))) }
}

// Returns none if a shrimp of this size can never get there.
pub fn Atlas.turns_to_swim(self, size: BodySize, from: Chamber, to: Chamber) -> Int? {
  @turns[size - 1][Int(from)][Int(to)]
}
