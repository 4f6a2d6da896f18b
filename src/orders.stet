// Reads what the player types.
import ./board { Action }
import ./shrimp { Shrimp }
import ./sponge { Chamber }

pub type Order =
  | act(Action)
  | undo
  | inspect(Shrimp)
  | route(Shrimp, Chamber)
  | plan
  | threats
  | reach
  | map
  | help
  | rules
  | yes
  | no
  | quit

pub table Misread | message: Str {
  unknown_order   | "That isn't an order. Try \"pip g\" or \"pip eat\", or type \"help\"."
  unknown_shrimp  | "No shrimp has that name. Use a name from the map, or its first letter."
  unknown_chamber | "There's no such chamber. They go from A to O."
}

fn find_shrimp(word: Str) -> Shrimp? { Shrimp.all.first_where(one => one.name.starts_with(word)) }
fn shrimp(word: Str) -> Shrimp { find_shrimp(word) else fail Misread.unknown_shrimp }
fn chamber(word: Str) -> Chamber { Chamber.from_name(word) else fail Misread.unknown_chamber }

pub fn parse(line: Str) -> Order {
  lowered = line.lower_ascii()
  match lowered.words().filter(word => word != "to") {
    [] | ["map"] => :map
    ["reach"] => :reach
    ["plan"] => :plan
    ["threats"] => :threats
    ["help" | "?"] => :help
    ["rules"] => :rules
    ["yes" | "y"] => :yes
    ["no" | "n"] => :no
    ["quit" | "exit"] => :quit
    ["pass"] => :act(:pass)
    ["undo"] => :undo
    ["reach", who] => :inspect(shrimp(who))
    ["route", who, to] => :route(shrimp(who), chamber(to))
    ["route", _] => fail Misread.unknown_order  // Or "route p" would be a swim by a shrimp "route".
    [who, "eat"] | ["eat", who] => :act(:eat(shrimp(who)))
    [who, "swim" | "move", to] | ["swim" | "move", who, to] => :act(:swim(shrimp(who), chamber(to)))
    [who, "shove", victim, to] | ["shove", who, victim, to] => {
      :act(:shove(shrimp(who), shrimp(victim), chamber(to)))
    }
    [who] if find_shrimp(who) is some(found) => :inspect(found)
    [who, to] if to.size == 1 => :act(:swim(shrimp(who), chamber(to)))
    else => fail Misread.unknown_order
  }
}
