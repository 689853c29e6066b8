import random
import time
import ./comparison { Comparison }
import ./helpers { counts, sample_tray }
import ./sheet { Tray }

fn grouped(trays: [Tray], kind: Kind) -> Groups {
  Groups.of(trays.map(it => PlacedTray { tray: it }), kind)
}

fn compared(groups: Groups, first: Str, second: Str) -> Comparison? {
  comparison.compare(groups.pairings(Side { id: first }, Side { id: second }))
}

test "infertile eggs count against a flock, but not against an incubator" {
  trays = [
    sample_tray("A1", "north", "one", counts(100, 0, 0, 80)),
    sample_tray("A1", "north", "two", counts(200, 100, 0, 80)),
    sample_tray("A1", "south", "two", counts(100, 0, 0, 80)),
  ]
  machines = compared(grouped(trays, :incubator), "one", "two") else never
  expect machines.first == 800_000 and machines.second == 800_000
  flocks = compared(grouped(trays, :flock), "north", "south") else never
  expect flocks.first == 400_000 and flocks.second == 800_000
}

test "a group isn't shared with an incubator that had only its infertile eggs" {
  trays = [
    sample_tray("A1", "north", "one", counts(100, 0, 0, 80)),
    sample_tray("A1", "north", "two", counts(100, 100, 0, 0)),
  ]
  expect compared(grouped(trays, :incubator), "one", "two") is none
}

// A quarter's 800 trays from 60 flocks go into 20 machines at random. Each egg has a chance of 75%,
// or of `last_chance` in machine 19. Returns the machines that are clearly behind another.
fn blamed_in_a_quarter(seed: Int, last_chance: Int) -> List<Int> {
  var rng = random.new(seed), trays = List<Tray>()
  for _ in 0..800 {
    var hatched = 0, machine = rng.below(20)
    for _ in 0..126 {
      if rng.below(100) < (if machine == 19 { last_chance } else { 75 }) { hatched += 1 }
    }

    hatched_on = time.Date { year: 2027, month: 1 + rng.below(3), day: 1 }
    tray = sample_tray("A1", "{rng.below(60)}", "{machine}", counts(126, 0, 0, hatched))
    trays.push(Tray { ..tray, hatched_on })
  }

  (groups, machines) = (grouped(trays, :incubator), List.filled_by(20, i => i))
  machines.filter(own => machines.any(rival => {
    compared(groups, "{own}", "{rival}")?.verdict == :first_behind
  }))
}

test "chance seldom gets one of 20 identical machines blamed" {
  set_time_limit(2m)
  quarters = List.filled_by(100, seed => blamed_in_a_quarter(seed, last_chance: 75))
  expect quarters.count(blamed => not blamed.is_empty()) <= 5
}

test "a machine that's 15 points worse than 19 others is found" {
  expect blamed_in_a_quarter(each(0..10), last_chance: 60).has(19)
}
