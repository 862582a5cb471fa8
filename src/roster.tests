test "a weight belongs to one territory, and 0 takes a person out of it" {
  var roster = Roster.new()
  roster.set_weight("north", "ann", 2)
  roster.set_weight("north", "bob", 1)
  roster.set_weight("south", "ann", 5)
  expect roster.members("north") == ["ann", "bob"]
  expect roster.weight("north", "ann") == 2 and roster.weight("south", "bob") == 0

  roster.set_weight("north", "ann", 0)
  expect roster.members("north") == ["bob"] and roster.weight("south", "ann") == 5
  expect roster.members("west").is_empty() and roster.weight("west", "ann") == 0
}

test "availability can be reported before a weight, and more than once" {
  var roster = Roster.new()
  roster.set_available("ann", false)
  roster.set_available("ann", false)
  roster.set_weight("north", "ann", 1)
  expect roster.is_away("ann") and not roster.is_away("bob")

  roster.set_available("ann", true)
  expect not roster.is_away("ann")
}
