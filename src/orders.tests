test "an order can be short or long, in either case" {
  expect parse(each("p g", " PIP\tG ", "pip to g", "swim pip g", "Pip move to G"))
    == :act(:swim(:pip, :g))
}

expect parse("roo eat") == :act(:eat(:roo))
expect parse("eat r") == :act(:eat(:roo))
expect parse("roo e") == :act(:swim(:roo, :e))
expect parse("t shove y to c") == :act(:shove(:tam, :yar, :c))
expect parse("reach vex") == :inspect(:vex)
expect parse("q") == :inspect(:qiu)
expect parse("") == :map

test "each shrimp answers to its initial" {
  one = each(Shrimp.all)
  expect parse("{one.name.first_bytes(1)} eat") == :act(:eat(one))
}

expect parse("bob g") fails :unknown_shrimp
expect parse("pip z") fails :unknown_chamber

test "anything else isn't an order" {
  expect parse(each("dance", "pip eats", "pip shove vex", "pip g h", "é")) fails :unknown_order
}
