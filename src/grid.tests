import ./helpers { counts, sample_tray }

test "a square adds up its own trays' eggs, and doesn't average their rates" {
  grid = Grid.of([
    sample_tray("A1", "north", "one", counts(110, 10, 0, 90)),
    sample_tray("A1", "north", "two", counts(50, 0, 0, 1)),
    sample_tray("A1", "north", "one", counts(20, 0, 0, 2)),
  ])
  expect grid.at("north", "one") == Tally { trays: 2, set: 130, infertile: 10, hatched: 92 }
  expect grid.at("north", "one").hatch_rate() == Rate { part: 92, whole: 120 }
  expect grid.at("south", "one") == Tally {}
}
