test "an order can be short or long, in either case" {
  expect parse(each("p g", " PIP\tG ", "pip to g", "swim pip g", "Pip move to G"))
    == :act(:swim(:pip, :g))
}

expect parse("roo eat") == :act(:eat(:roo))
expect parse("eat r") == :act(:eat(:roo))
expect parse("roo e") == :act(:swim(:roo, :e))
expect parse("t shove u to c") == :act(:shove(:tam, :uma, :c))
expect parse("reach vex") == :inspect(:vex)
expect parse("Route Pip to D") == :route(:pip, :d)
expect parse("PLAN") == :plan
expect parse("threats") == :threats
expect parse("q") == :inspect(:qiu)
expect parse("") == :map

test "each shrimp answers to its initial" {
  one = each(Shrimp.all)
  expect parse("{one.name.first_bytes(1)} eat") == :act(:eat(one))
}

test "however far a name is shortened, it means that shrimp, alone or in any order" {
  one = each(Shrimp.all)
  word = one.label.first_bytes(each(1..=one.label.size))
  expect parse(word) == :inspect(one)
  expect parse("reach {word}") == :inspect(one)
  for line in ["{word} eat", "eat {word}"] { expect parse(line) == :act(:eat(one)) }
  for to in Chamber.all {
    place = to.letter()
    for line in ["{word} {place}", "{word} swim {place}", "move {word} to {place}"] {
      expect parse(line) == :act(:swim(one, to))
    }

    expect parse("route {word} {place}") == :route(one, to)
    expect parse("{word} shove vex {place}") == :act(:shove(one, :vex, to))
    expect parse("shove pip {word} {place}") == :act(:shove(:pip, one, to))
  }
}

expect parse("bob g") fails :unknown_shrimp
expect parse("pip z") fails :unknown_chamber
expect parse("route bob g") fails :unknown_shrimp
expect parse("route pip z") fails :unknown_chamber

test "a route needs one shrimp and one chamber" {
  expect parse(each("route", "route pip", "route p", "route pip d e")) fails :unknown_order
}

test "undo has to be typed in full, so u is still UMA" {
  expect parse(each("undo", "UNDO", " Undo ")) == :undo
  expect parse("u") == :inspect(:uma)
  expect parse(each("un", "und", "undoo", "undo pip")) fails :unknown_order
}

test "anything else isn't an order" {
  expect parse(each("dance", "pip eats", "pip shove vex", "pip g h", "é")) fails :unknown_order
}
