// The sponge: a lattice of chambers, and the openings in the walls between them.

pub const rows = 3
pub const columns = 5
pub const chamber_count = rows * columns

pub const largest_size = 5

pub type BodySize = Int where 1 <= it <= largest_size
pub const sizes: [BodySize; largest_size] = [1, 2, 3, 4, 5]

// The size of the largest shrimp that fits through an opening. A solid wall has a width of 0.
pub type Width = Int where 0 <= it <= largest_size

// The chambers, in reading order.
pub type Chamber = a | b | c | d | e | f | g | h | i | j | k | l | m | n | o

pub fn Chamber.letter(self) -> Text { @name.upper_ascii() }
pub fn Chamber.row(self) -> Int { Int(self) / columns }
pub fn Chamber.column(self) -> Int { Int(self) % columns }

pub fn Chamber.is_beside(self, other: Chamber) -> Bool {
  (@row() - other.row()).abs() + (@column() - other.column()).abs() == 1
}

pub type Sponge { widths: [[Width; chamber_count]; chamber_count] }
  // An opening is as wide from one side as from the other.
  claim every one in 0..chamber_count {
    every other in 0..chamber_count { @widths[one][other] == @widths[other][one] }
  }

// Makes a sponge whose walls are all solid.
pub fn Sponge.new() -> Sponge { Sponge { widths: [[0; chamber_count]; chamber_count] } }

pub fn Sponge.open(edit self, one: Chamber, other: Chamber, width: Width) {
  require one.is_beside(other)

  @widths[Int(one)][Int(other)] = width
  @widths[Int(other)][Int(one)] = width
}

pub fn Sponge.width(self, from: Chamber, to: Chamber) -> Width { @widths[Int(from)][Int(to)] }

// Whether one opening joins the two chambers, and is wide enough for this size.
pub fn Sponge.admits(self, size: BodySize, from: Chamber, to: Chamber) -> Bool {
  size <= @width(from, to)
}
