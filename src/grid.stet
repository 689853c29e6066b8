// Adds trays up by flock and incubator.
import ../share/eggs { Tally }
import ./comparison { Comparison, Pairing, compare }
import ./sheet { Tray }

// A flock or an incubator.
pub data Named { key id: Text, name: Text }

// The key is the flock's id and the incubator's.
pub type Grid { squares: Map<(Text, Text), Tally> = Map() }

pub fn Grid.of(trays: [Tray]) -> Grid {
  claim every flock_id: Text {
    every incubator_id: Text { adds_up(result, trays, flock_id, incubator_id) }
  }

  var grid = Grid {}
  for done, tray in trays {
    invariant every flock_id: Text {
      every incubator_id: Text { adds_up(grid, trays[..done], flock_id, incubator_id) }
    }

    grid.squares[(tray.flock_id, tray.incubator_id)] =
      grid.at(tray.flock_id, tray.incubator_id).plus(Tally.of(tray.counts))
  }

  grid
}

// A square's hatch rate is its own trays' ducklings, out of their eggs that weren't infertile.
spec fn adds_up(grid: Grid, trays: [Tray], flock_id: Str, incubator_id: Str) -> Bool {
  rate = grid.at(flock_id, incubator_id).hatch_rate()
  rate.part == ducklings(trays, flock_id, incubator_id).sum()
    and rate.whole == fertile_eggs(trays, flock_id, incubator_id).sum()
}

spec fn ducklings(trays: [Tray], flock_id: Str, incubator_id: Str) -> [Int] {
  trays.map(it => if is_in(it, flock_id, incubator_id) { Int(it.counts.hatched) } else { 0 })
}

spec fn fertile_eggs(trays: [Tray], flock_id: Str, incubator_id: Str) -> [Int] {
  trays.map(it => if is_in(it, flock_id, incubator_id) {
    it.counts.set - it.counts.infertile
  } else {
    0
  })
}

spec fn is_in(tray: Tray, flock_id: Str, incubator_id: Str) -> Bool {
  tray.flock_id == flock_id and tray.incubator_id == incubator_id
}

pub fn Grid.at(self, flock_id: Str, incubator_id: Str) -> Tally {
  @squares.get((flock_id, incubator_id)) else Tally {}
}

pub fn Grid.pair_incubators(self, first_id: Str, second_id: Str, flocks: [Named]) -> List<Pairing> {
  flocks.map(flock => Pairing {
    name: flock.name,
    first: @at(flock.id, first_id).hatch_rate(),
    second: @at(flock.id, second_id).hatch_rate(),
  })
}

pub fn Grid.pair_flocks(self, first_id: Str, second_id: Str, incubators: [Named]) -> List<Pairing> {
  incubators.map(incubator => Pairing {
    name: incubator.name,
    first: @at(first_id, incubator.id).hatch_of_set(),
    second: @at(second_id, incubator.id).hatch_of_set(),
  })
}

// If the trays had held more infertile eggs, or fewer, any two incubators would compare just as
// they do.
pub proof fn infertile_eggs_never_count(
  trays: [Tray],
  changed: [Tray],
  first_id: Text,
  second_id: Text,
  flocks: [Named],
) {
  require differ_only_in_infertile_eggs(trays, changed)
  claim if Grid.of(trays) returns grid and Grid.of(changed) returns changed_grid {
    grid.pair_incubators(first_id, second_id, flocks)
      == changed_grid.pair_incubators(first_id, second_id, flocks)
  }

  prove every flock_id: Text {
    every incubator_id: Text {
      ducklings(trays, flock_id, incubator_id) == ducklings(changed, flock_id, incubator_id)
        and fertile_eggs(trays, flock_id, incubator_id)
          == fertile_eggs(changed, flock_id, incubator_id)
    }
  }
}

spec fn differ_only_in_infertile_eggs(trays: [Tray], changed: [Tray]) -> Bool {
  trays.size == changed.size and every i, tray in trays {
    is_in(changed[i], tray.flock_id, tray.incubator_id)
      and changed[i].counts.hatched == tray.counts.hatched
      and changed[i].counts.set - tray.counts.set
        == changed[i].counts.infertile - tray.counts.infertile
  }
}
