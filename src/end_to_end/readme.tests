// Plays the first game in README.md, as it's written there.
import server/scenarios { run_command }
import ./helpers { with_game }

const readme: [u8] = embed "../../README.md"

// Returns what's between `start` and the next `end`.
fn between(text: Str, start: Str, end: Str) -> Str {
  rest = text.cut_text(start).1 else panic("README.md doesn't have {start}")
  rest.cut_text(end).0
}

test "the README's first game runs as shown" with scenarios {
  page = readme.utf8() else panic("README.md isn't text")
  section = between(page, "\n## A first game\n", "\n## ")
  shown = section.lines().filter_map(line => line.strip_prefix("    "))
  orders = shown.filter_map(line => line.strip_prefix("> "))
  input = orders.join("\n") + "\npass".repeat(12)
  with_game(() => {
    printed = run_command(between(section, "`tmp/main ", "`"), input: input).stdout.lines()
    expect printed.last() == shown.last()

    // The other lines that are shown have to be printed in the same order.
    var next = 0
    for line in shown.filter(line => line != "..." and not line.starts_with("> ")) {
      skipped = printed[next..].find(line) else panic("the game doesn't go on to print: {line}")
      next += skipped + 1
    }
  })
}
