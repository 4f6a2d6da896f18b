test "help says that plan counts only swims" {
  expect help.contains(
    "\n  plan               how soon each team could hold each chamber, and with whom"
      + "\n                     It counts only swims, so a shove or a meal may do better"
      + "\n  threats "
  )
}

test "help says to type eat in full" {
  expect help.contains(
    "\n  pip eat            see what the meal would cost Pip, then say yes or no"
      + "\n                     Type \"eat\" in full, since \"pip e\" swims to E"
      + "\n  pip shove "
  )
}
