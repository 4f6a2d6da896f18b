// The computer's map of what each size can reach, and how soon. It's worked out once, because a
// search asks the same questions many thousands of times.
import arrays
import ./reach
import ./shrimp { speed }
import ./sponge { BodySize, Chamber, Sponge, chamber_count, largest_size, sizes }

pub type Atlas { turns: [[[Int?; chamber_count]; chamber_count]; largest_size] }

fn turns_from(sponge: Sponge, size: BodySize, from: Chamber) -> [Int?; chamber_count] {
  after =
    List.filled_by(chamber_count, turns => reach.within(sponge, size, from, turns * speed(size)))
  arrays.map(Chamber.all, to => after.find_where(region => region.has(to)))
}

pub fn Atlas.new(sponge: Sponge) -> Atlas {
  Atlas {
    turns: arrays.map(
      sizes,
      size => arrays.map(Chamber.all, from => turns_from(sponge, size, from)),
    ),
  }
}

// Returns none if a shrimp of this size can never get there.
pub fn Atlas.turns_to_swim(self, size: BodySize, from: Chamber, to: Chamber) -> Int? {
  @turns[size - 1][Int(from)][Int(to)]
}
