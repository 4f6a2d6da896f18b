import ./orders

test "help says that plan counts only swims" {
  expect help.contains(
    "\n  plan               how soon each team could hold each chamber, and with whom"
      + "\n                     It counts only swims, so a shove or a meal may do better"
      + "\n  threats "
  )
}

test "help says to type eat in full" {
  expect help.contains(
    "\n  pip eat            see what the meal would cost Pip, then say yes or no"
      + "\n                     Type \"eat\" in full, since \"pip e\" swims to E"
      + "\n  pip shove "
  )
}

// Returns each order that help shows, along with all the lines of its entry.
fn orders_in_help() -> List<(Text, Text)> {
  var entries = List<Text>()
  for line in help.lines() {
    if line.starts_with("   ") {
      entries[entries.size - 1] += "\n{line}"
    } else if line.starts_with("  ") {
      entries.push(line.trim())
    }
  }

  entries.flat_map(entry => {
    entry.cut_text("  ").0.split(',').map(order => ("{order.trim()}", "{entry}"))
  })
}

// Lists every way to cut one of an order's words short, as that word and the whole shorter line.
fn shortenings(order: Str) -> List<(Text, Text)> {
  words = order.words().map(word => "{word}")
  var found = List<(Text, Text)>()
  for at, word in words {
    for size in 1..word.size {
      var shortened = copy words
      shortened[at] = word.first_bytes(size)
      found.push((word, shortened.join(" ")))
    }
  }

  found
}

test "help warns of every order that would spend the turn on something else if it were shortened" {
  (order, entry) = each(orders_in_help())
  meant = orders.parse(order)
  for (word, line) in shortenings(order) {
    read = orders.parse(line) catch _ { continue }
    if read != meant and read is :act(_) | :yes {
      expect entry.contains("\"{word}\" in full") and entry.contains("\"{line}\"")
    }
  }
}

test "the rules say that either team can eat bait" {
  expect rules.contains(
    "\nBAIT    Now and then the computer drops a feast where it would cost you most."
      + "\n        Either team can eat it."
      + "\nSCORE "
  )
}
