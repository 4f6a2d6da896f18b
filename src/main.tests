// The options, lines that aren't orders, and how a game ends. The tests in end_to_end/ play the
// rest of the game through main.
import server/scenarios { run_command }
import ./end_to_end/helpers { answers, map_after, with_game }

test "the seed in the title replays a random game" with scenarios {
  with_game(() => {
    first = run_command("--level easy", input: "pass\n")
    seed = first.stdout.cut(',').0.words().last() else panic("there's no title")
    expect run_command("--level easy --seed {seed}", input: "pass\n") == first
  })
}

test "the game is played at the level that's asked for, and otherwise at normal" with scenarios {
  (options, level) = each(
    ("", Level.normal),
    ("--level easy", Level.easy),
    ("--level normal", Level.normal),
    ("--level hard", Level.hard),
  )
  with_game(() => {
    expect run_command("--seed 1 {options}").stdout
      .starts_with("TOO BIG FOR THE DOOR (seed 1, level {level.name})\n")
  })
}

test "a bad option is refused" with scenarios {
  with_game(() => {
    for options in ["--seed -1", "--seed 4294967296", "--level brutal"] {
      expect run_command(options).exit_code == 2
    }
  })
}

test "a line that can't be carried out gets one line back, and leaves the map as it was"
    with scenarios {
  (line, reply) = each(
    ("pip d", "D is too far: Pip (size 1) swims 3 openings a turn."),
    ("bob g", "No shrimp has that name. Use a name from the map, or its first letter."),
    ("dance", "That isn't an order. Try \"pip g\" or \"pip eat\", or type \"help\"."),
    ("no", "There's no question to answer. To be offered a meal, try \"pip eat\"."),
  )
  with_game(() => {
    expect answers(7, "", [line, "map"]).join("\n") == "{reply}\n{map_after(7, "")}"
  })
}

test "a question mark asks for help" with scenarios {
  with_game(() => { expect answers(7, "", ["?"]) == answers(7, "", ["help"]) })
}

test "a player who only passes loses, and lines after the end are ignored" with scenarios {
  with_game(() => {
    run = run_command("--seed 1 --level easy", input: "pass\n".repeat(20))
    expect (run.exit_code, run.stderr) == (0, "")
    expect run.stdout.count("You: pass.\n") == 16
    expect run.stdout.contains("The game is over. The computer wins")
  })
}

test "quitting, or the end of the input, stops the game without a result" with scenarios {
  word = each("quit", "exit")
  with_game(() => {
    ended = run_command("--seed 1 --level easy")
    quit = run_command("--seed 1 --level easy", input: "{word}\npass\n")
    expect (ended.exit_code, quit.exit_code) == (0, 0)
    expect ended.stdout.ends_with("Round 1 of 16. Your order?\n")
    expect quit.stdout == ended.stdout + "You leave the sponge.\n"
  })
}
