// The two teams, and the shrimp in them.
import ./sponge { BodySize, Chamber }

pub type Team = player | computer

pub table Team.rival(self) -> Team {
  :player   => :computer
  :computer => :player
}

// An order can use initials, so no two names begin alike, and none begins with a chamber's letter
// or with the y of yes.
//
// Don't sort these rows, though UMA is out of alphabetical order. The map lists a chamber's shrimp
// in this order, and the computer breaks ties by it, for both its action and its bait, so moving a
// row would change the game that a seed gives. A refused undo names the first shrimp here that ate.
pub table Shrimp | team: Team | label: Str {
  pip            | :player    | "Pip"
  qiu            | :player    | "Qiu"
  roo            | :player    | "Roo"
  sal            | :player    | "Sal"
  tam            | :player    | "Tam"
  vex            | :computer  | "VEX"
  wub            | :computer  | "WUB"
  xan            | :computer  | "XAN"
  uma            | :computer  | "UMA"
  zed            | :computer  | "ZED"
}

pub const shrimp_count = Shrimp.all.size

// Lists a team's shrimp alphabetically, which the table above doesn't.
pub fn Team.members(self) -> List<Shrimp> {
  claim every one: Shrimp { result.has(one) == (one.team == self) }

  Shrimp.all.filter(one => one.team == self).sorted_by(one => one.name)
}

// What can change about a shrimp.
pub data Body { chamber: Chamber, size: BodySize = 1 }

// How many openings a shrimp can swim through in one turn.
pub table speed(size: BodySize) -> Size {
  1    => 3
  2    => 2
  else => 1
}
