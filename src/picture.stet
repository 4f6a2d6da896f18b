// Draws the sponge as lines of ASCII, in under 80 columns.
import ./game { View }
import ./shrimp { Shrimp }
import ./sponge { Chamber, Sponge, columns }
import ./wording { known_worth }

const cell_width = 12
const shrimp_per_line = 2
const least_height = 3
const door_line = 1
const solid_floor = "--------------+"

// Returns a heading, and then the shrimp that are in the chamber.
fn cell(view: View, chamber: Chamber) -> List<Text> {
  worth = known_worth(view, chamber, unknown: "?  ")  // As wide as a worth, so that food lines up.
  food = view.board.food_in(chamber)?.name else ""
  present = Shrimp.all.filter(one => view.board.chamber_of(one) == chamber)
  labels = present.map(one => "{one.label}:{view.board.size_of(one)}")

  var lines: List<Text> = ["{chamber.letter()} {worth} {food}"]
  for group in labels.chunks(shrimp_per_line) { lines.push(group.join(" ")) }
  lines
}

fn east_wall(sponge: Sponge, chamber: Chamber, line: Int) -> Text {
  if chamber.column() == columns - 1 { return " |" }
  width = sponge.width(chamber, Chamber.all[Int(chamber) + 1])
  if line == door_line and width > 0 { "({width})" } else { " | " }
}

fn south_wall(sponge: Sponge, chamber: Chamber) -> Text {
  below = Chamber.all.get(Int(chamber) + columns) else return solid_floor
  width = sponge.width(chamber, below)
  if width > 0 { "---- ({width}) -----+" } else { solid_floor }
}

pub fn draw(view: View) -> Text {
  sponge = view.board.sponge
  var picture = "+{solid_floor.repeat(columns)}"
  for row in Chamber.all.chunks(columns) {
    cells = row.map(chamber => cell(view, chamber))
    var height = least_height
    for lines in cells { height = max(height, lines.size) }

    for line in 0..height {
      picture += "\n| "
      for at, chamber in row {
        picture += (cells[at].get(line) else "").pad_end(cell_width)
        picture += east_wall(sponge, chamber, line)
      }
    }

    picture += "\n+"
    for chamber in row { picture += south_wall(sponge, chamber) }
  }

  picture
}
