import ./grid { tray }

test "infertile eggs count against a flock, but not against an incubator" {
  trays = [
    tray("north", "one", 100, 0, 80), tray("north", "two", 200, 100, 80),
    tray("south", "two", 100, 0, 80),
  ]
  machines = comparison.compare(Groups.of(trays, :incubator).pairings("one", "two")) else never
  expect machines.first == 800_000 and machines.second == 800_000
  flocks = comparison.compare(Groups.of(trays, :flock).pairings("north", "south")) else never
  expect flocks.first == 400_000 and flocks.second == 800_000
}

test "a group isn't shared with an incubator that had only its infertile eggs" {
  trays = [tray("north", "one", 100, 0, 80), tray("north", "two", 100, 100, 0)]
  expect comparison.compare(Groups.of(trays, :incubator).pairings("one", "two")) is none
}
