// Too Big for the Door. This is the only module that reads or prints.
import cli
import io
import ./advice/plan_report { plan_report }
import ./computer
import ./game { Game }
import ./narration
import ./opponent { Level }
import ./pairs
import ./session

// A squad skirmish inside a glass sponge. Type "help" or "rules" as you play.
data Options {
  seed: u32?,              // play this sponge, and not a random one
  level: Level = :normal,  // how far ahead the computer looks
}

Options is cli.Cli { level as "--level" }

// The claims on the computer's turn cover all of its play, since nothing else chooses or baits.
claim never uses opponent.choose except [computer.take_turn]
claim never uses Game.drop_bait except [computer.take_turn]

// Only these two methods give out a game's worths, so no other reply can give away a hidden one.
// Each function that's let off has a proof of its own that it can't peek.
claim never uses Game.view except [narration.situation, plan_report, computer.take_turn]
claim never uses Game.score except [narration.situation]

// No other reply can give the turns to hold a chamber, and so leave out that they're only swims.
claim never uses pairs.quickest except [plan_report]

fn play(seed: u32, level: Level) {
  claim before opponent.choose(_, used) { used == level }

  var (current, opening) = session.start(seed, level)
  Console.print(opening)

  var input = io.stdin()
  while not current.is_finished() and input.read_line() is some(line) {
    Console.print(current.respond(line.utf8_lossy()))
  }
}

fn main() -> u8 {
  options = cli.read<Options>("too-big") catch e { return cli.report(e) }
  seed = options.seed else u32(Random.below(1_000_000))
  play(seed, options.level) catch e { return io.report(1, "too-big: {e}") }
  0
}
