import ./orders

test "help says that plan counts only swims" {
  expect help.contains(
    "\n  plan               how soon each team could hold each chamber, and with whom"
      + "\n                     It counts only swims, so a shove or a meal may do better"
      + "\n  threats "
  )
}

test "help says to type eat in full" {
  expect help.contains(
    "\n  pip eat            see what the meal would cost Pip, then say yes or no"
      + "\n                     Type \"eat\" in full, since \"pip e\" swims to E"
      + "\n  pip shove "
  )
}

// Splits a page into its entries. A line that's indented by more than two spaces continues one.
fn entries(page: Str) -> List<Text> {
  var found = List<Text>()
  for line in page.lines() {
    if line.starts_with("   ") {
      found[found.size - 1] += " {line.trim()}"
    } else {
      found.push(line)
    }
  }

  found
}

// Returns each order that help shows, along with its entry.
fn orders_in_help() -> List<(Text, Text)> {
  entries(help).filter(entry => entry.starts_with("  ")).flat_map(entry => {
    entry.trim().cut_text("  ").0.split(',').map(order => ("{order.trim()}", "{entry}"))
  })
}

// Lists every way to cut one of an order's words short, as that word and the whole shorter line.
fn shortenings(order: Str) -> List<(Text, Text)> {
  words = order.words().map(word => "{word}")
  var found = List<(Text, Text)>()
  for at, word in words {
    for size in 1..word.size {
      var shortened = copy words
      shortened[at] = word.first_bytes(size)
      found.push((word, shortened.join(" ")))
    }
  }

  found
}

test "help warns of every order that would spend the turn on something else if it were shortened" {
  (order, entry) = each(orders_in_help())
  meant = orders.parse(order)
  for (word, line) in shortenings(order) {
    read = orders.parse(line) catch _ { continue }
    if read != meant and read is :act(_) | :yes {
      expect entry.contains("\"{word}\" in full") and entry.contains("\"{line}\"")
    }
  }
}

test "the rules say that either team can eat bait" {
  expect rules.contains(
    "\nBAIT    Now and then the computer drops a feast where it would cost you most."
      + "\n        Either team can eat it."
      + "\nSCORE "
  )
}

// The ways in which a rule says that it holds for the computer's team as well as the player's.
const two_sided = ["either team", "both teams", " too.", "and then you do"]

// Both teams play by the same rules, so none may sound as if it's only for the player.
test "a rule that speaks to the player says that it holds for the computer too" {
  rule = each(entries(rules)).lower_ascii()
  if rule.contains(" you") { expect two_sided.any(phrase => rule.contains(phrase)) }
}
