import time
import ../share/eggs { Counts, Rate }

fn tray(flock_id: Str, incubator_id: Str, set: Int, infertile: Int, hatched: Int) -> Tray {
  counts = Counts { set, infertile, broken: 0, hatched }
  Tray {
    flock_id,
    incubator_id,
    label: "A1",
    hatched_on: time.date(Moment.epoch()),
    counts,
    remark: "",
  }
}

fn named(id: Str) -> Named { Named { id, name: id } }

test "a square adds up its own trays' eggs, and doesn't average their rates" {
  grid = Grid.of([
    tray("north", "one", 110, 10, 90), tray("north", "two", 50, 0, 1),
    tray("north", "one", 20, 0, 2),
  ])
  expect grid.at("north", "one") == Tally { trays: 2, set: 130, infertile: 10, hatched: 92 }
  expect grid.at("north", "one").hatch_rate() == Rate { part: 92, whole: 120 }
  expect grid.at("south", "one") == Tally {}
}

test "infertile eggs count against a flock, but not against an incubator" {
  grid = Grid.of([
    tray("north", "one", 100, 0, 80), tray("north", "two", 200, 100, 80),
    tray("south", "two", 100, 0, 80),
  ])
  machines = comparison.compare(grid.pair_incubators("one", "two", [named("north")])) else never
  expect machines.first == 800_000 and machines.second == 800_000
  flocks =
    comparison.compare(grid.pair_flocks("north", "south", [named("one"), named("two")])) else never
  expect flocks.first == 400_000 and flocks.second == 800_000
}

test "a flock isn't shared with an incubator that had only its infertile eggs" {
  grid = Grid.of([tray("north", "one", 100, 0, 80), tray("north", "two", 100, 100, 0)])
  expect comparison.compare(grid.pair_incubators("one", "two", [named("north")])) is none
}
