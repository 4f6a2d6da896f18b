// The answer to `threats`.
import ../board { Board }
import ../game { turns_for }
import ../shrimp { Shrimp, Team }
import ../threats

// Names the player's shrimp that share this one's chamber and size, and so its danger.
fn lookalikes(board: Board, shrimp: Shrimp) -> Text {
  claim if shrimp.team == :player { result.contains(shrimp.label) }
  claim not result.has('\n')

  alike = Team.player.members().filter(one => {
    board.chamber_of(one) == board.chamber_of(shrimp)
      and board.size_of(one) == board.size_of(shrimp)
  })

  names = alike.map(one => one.label)
  prove if shrimp.team == :player { names.has(shrimp.label) }
  names.join(" ")
}

spec fn gives_one_turn(line: Str, victim: Shrimp) -> Bool {
  line.contains(victim.label) and line.ends_with(" can shove in 1 turn.")
}

// Returns none if no rival could shove this shrimp in time.
fn threat_line(board: Board, turns_left: Size, victim: Shrimp) -> Text? {
  claim if turns_left > 1 and threats.is_exposed(board, victim) {
    result is some(line) and gives_one_turn(line, victim)
  }

  claim if result is some(line) { not line.has('\n') }

  threat = try threats.soonest(board, turns_for(:computer, turns_left), victim)
  names = lookalikes(board, victim)
  place = board.chamber_of(victim).letter()
  how = if board.size_of(threat.rival) > board.size_of(victim) { "" } else { ", by eating" }
  "{names} in {place}: {threat.rival.label} can shove in {threat.turns.with_noun("turn")}{how}."
}

// Names the rival that could soonest shove each of the player's shrimp.
pub fn threat_report(board: Board, turns_left: Size) -> Text {
  // Each shrimp that the computer could shove after a pass is named on a line that gives 1 turn.
  // Session.respond claims that no other shrimp is shoved then, so the player is always warned.
  claim every victim: Shrimp {
    if turns_left > 1 and threats.is_exposed(board, victim) {
      result.split('\n').any(line => gives_one_turn(line, victim))
    }
  }

  victims = Team.player.members()
  var lines = List<Text>()
  for at, victim in victims {
    invariant every line in lines { not line.has('\n') }
    invariant every done in victims[..at] {
      if turns_left > 1 and threats.is_exposed(board, done) {
        lines.any(line => gives_one_turn(line, done))
      }
    }

    // Shrimp that are in the same danger get the same line, which is only listed once.
    if threat_line(board, turns_left, victim) is some(line) { lines.push_unique(line) }
  }

  if lines.is_empty() {
    return "No rival acting alone can shove your shrimp in time."
  }

  lines.join("\n")
}
