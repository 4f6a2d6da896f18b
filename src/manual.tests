test "help says that plan counts only swims" {
  expect help.contains(
    "\n  plan               how soon each team could hold each chamber, and with whom"
      + "\n                     It counts only swims, so a shove or a meal may do better"
      + "\n  threats "
  )
}
