// The answers to `reach` and to a shrimp's name: where each size can get to.
import ../board { Board }
import ../reach
import ../shrimp { Shrimp }
import ../sponge { Chamber, Sponge, sizes }
import ../wording { letters }

// Says where one shrimp can swim this turn, and what it could reach at each size.
pub fn about_shrimp(board: Board, shrimp: Shrimp) -> Text {
  from = board.chamber_of(shrimp)
  stops = Chamber.all.filter(to => board.refusal(shrimp.team, :swim(shrimp, to)) is none)
  var text = "{shrimp.label} is size {board.size_of(shrimp)}, in {from.letter()}."
  text += "\n  One swim away:      {letters(stops)}"
  for size in sizes.filter(size => size >= board.size_of(shrimp)) {
    text += "\n  In reach at size {size}: {letters(reach.region(board.sponge, size, from).chambers())}"
  }

  text
}

// Lists the parts that the sponge falls into at each size.
pub fn reach_by_size(sponge: Sponge) -> Text {
  var text = "A shrimp can't leave its group. In a chamber that isn't listed, it's shut in."
  for size in sizes {
    var groups = List<Text>()
    for from in Chamber.all {
      group = reach.region(sponge, size, from).chambers()
      if group.size > 1 { groups.push_unique("[{letters(group)}]") }
    }

    listed = if groups.is_empty() { "too big for every door" } else { groups.join(" ") }
    text += "\n  Size {size}: {listed}"
  }

  text
}
