// The words for chambers and worths, which several replies share.
import ./game { View }
import ./sponge { Chamber }

pub fn letters(chambers: [Chamber]) -> Text {
  // A chamber's letter is written if it's in the list, and not otherwise.
  claim every chamber: Chamber {
    result.bytes.has(u8('A' + Int(chamber))) == chambers.has(chamber)
  }

  if chambers.is_empty() { "none" } else { chambers.map(chamber => chamber.letter()).join(" ") }
}

pub fn known_worth(view: View, chamber: Chamber, unknown: Str = "?") -> Text {
  view.worths[Int(chamber)].map(points => "{points}pt") else unknown
}
