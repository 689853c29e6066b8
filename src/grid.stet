// Adds trays up by flock and incubator.
import ../share/eggs { Rate, Tally }
import ./sheet { Tray }

// The key is the flock's id and the incubator's.
pub type Grid { squares: Map<(Text, Text), Tally> = Map() }

pub fn Grid.of(trays: [Tray]) -> Grid {
  claim result.is_of(trays)

  var grid = Grid {}
  for done, tray in trays {
    invariant grid.is_of(trays[..done])

    grid.squares[(tray.flock_id, tray.incubator_id)] =
      grid.at(tray.flock_id, tray.incubator_id).plus(Tally.of(tray.counts))
  }

  grid
}

pub spec fn Grid.is_of(self, trays: [Tray]) -> Bool {
  every flock_id: Text {
    every incubator_id: Text {
      adds_up(@at(flock_id, incubator_id), trays, flock_id, incubator_id)
    }
  }
}

// A square has its own trays' counts, and its rates come from those. The two that an incubator is
// judged by are out of the eggs that weren't infertile.
pub spec fn adds_up(square: Tally, trays: [Tray], flock_id: Str, incubator_id: Str) -> Bool {
  set = total(trays, flock_id, incubator_id, :set)
  fertile = total(trays, flock_id, incubator_id, :fertile)
  broken = total(trays, flock_id, incubator_id, :broken)
  hatched = total(trays, flock_id, incubator_id, :hatched)
  square.trays == total(trays, flock_id, incubator_id, :trays)
    and square.set == set
    and square.infertile == set - fertile
    and square.broken == broken
    and square.hatched == hatched
    and is_out_of(square.hatch_rate(), hatched, fertile)
    and is_out_of(square.breakage(), broken, fertile)
    and is_out_of(square.fertility(), fertile, set)
    and is_out_of(square.hatch_of_set(), hatched, set)
}

pub spec fn is_out_of(rate: Rate, part: Int, whole: Int) -> Bool {
  rate.part == part and rate.whole == whole
}

pub type Counted = trays | set | fertile | broken | hatched

// Counts what a flock has had in an incubator, straight from the trays.
pub spec fn total(trays: [Tray], flock_id: Str, incubator_id: Str, counted: Counted) -> Int {
  amounts(trays, flock_id, incubator_id, counted).sum()
}

spec fn amounts(trays: [Tray], flock_id: Str, incubator_id: Str, counted: Counted) -> [Int] {
  trays.map(it => if is_in(it, flock_id, incubator_id) { amount(it, counted) } else { 0 })
}

spec fn amount(tray: Tray, counted: Counted) -> Int {
  match counted {
    :trays => 1
    :set => tray.counts.set
    :fertile => tray.counts.set - tray.counts.infertile
    :broken => tray.counts.broken
    :hatched => tray.counts.hatched
  }
}

spec fn is_in(tray: Tray, flock_id: Str, incubator_id: Str) -> Bool {
  tray.flock_id == flock_id and tray.incubator_id == incubator_id
}

pub fn Grid.at(self, flock_id: Str, incubator_id: Str) -> Tally {
  @squares.get((flock_id, incubator_id)) else Tally {}
}
