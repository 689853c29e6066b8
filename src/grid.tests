import time
import ../share/eggs { Counts, Rate }

pub fn tray(flock_id: Str, incubator_id: Str, set: Int, infertile: Int, hatched: Int) -> Tray {
  counts = Counts { set, infertile, broken: 0, hatched }
  Tray {
    flock_id,
    incubator_id,
    label: "A1",
    hatched_on: time.date(Moment.epoch()),
    counts,
    remark: "",
  }
}

test "a square adds up its own trays' eggs, and doesn't average their rates" {
  grid = Grid.of([
    tray("north", "one", 110, 10, 90), tray("north", "two", 50, 0, 1),
    tray("north", "one", 20, 0, 2),
  ])
  expect grid.at("north", "one") == Tally { trays: 2, set: 130, infertile: 10, hatched: 92 }
  expect grid.at("north", "one").hatch_rate() == Rate { part: 92, whole: 120 }
  expect grid.at("south", "one") == Tally {}
}
