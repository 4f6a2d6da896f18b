// The tests in this folder run the real main on a simulated machine, and read what it prints.
import server/scenarios { run_command }
import ../main

pub const plan_heading =
  "Turns to hold each chamber by swimming alone, if the other team stays still:"

pub fn with_game(scene: fn()) { scenarios.run(main.main, autostart: false, scene) }

// Gives some orders at the normal level, and returns what's printed for the questions after them.
pub fn answers(seed: Int, orders: Str, questions: [Str]) -> List<Text> {
  earlier = run_command("--seed {seed}", input: orders).stdout
  whole = run_command("--seed {seed}", input: "{orders}{questions.join("\n")}\n").stdout
  added = whole.strip_prefix(earlier) else panic("the same orders gave another game")
  added.lines().map(line => "{line}")
}

pub fn map_after(seed: Int, orders: Str) -> Text { answers(seed, orders, ["map"]).join("\n") }

// Returns what a map shows in one chamber.
pub fn cell(map: Str, letter: Str) -> Text {
  at = "ABCDEFGHIJKLMNO".bytes.find_bytes(letter) else panic("there's no such chamber")
  rows = map.lines().split_where(line => line.starts_with("+")).filter(row => not row.is_empty())
  left = 2 + 15 * (at % 5)
  rows[at / 5].map(line => line[left..left + 12]).join(" ").words().list().join(" ")
}

// Pip tries B, and then the player passes until this round.
pub fn idle_until(round: Int) -> Text { "pip b\n" + "pass\n".repeat(round - 2) }
