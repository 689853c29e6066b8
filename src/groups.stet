// Adds trays up by group, which is what a comparison goes by. A flock's eggs get worse as it ages,
// so only those of the same month are alike.
//
// The words here are for incubators. For flocks, swap "flock" and "incubator".
import ../share/eggs { Rate, Tally }
import ./comparison { Group, Pairing }
import ./fairness { is_rate_of }
import ./spells { PlacedTray, Side }
import ./state { Kind }

// How each spell of an incubator did with each group that it had.
pub type Groups { by_side: Map<Side, Map<Group, Rate>> = Map() }

const no_eggs = Rate { part: 0, whole: 0 }

pub fn Groups.of(trays: [PlacedTray], kind: Kind) -> Groups {
  claim result.is_of(trays, kind)

  var groups = Groups {}
  for done, placed in trays {
    invariant groups.is_of(trays[..done], kind)

    if placed.is_set_aside { continue }
    PlacedTray { tray, until, .. } = placed
    (tally, month) = (Tally.of(tray.counts), tray.hatched_on.year_month())
    match kind {
      :incubator =>
        groups.add(placed.spell(), Group { id: tray.flock_id, month }, tally.hatch_rate())
      :flock => groups.add(
        Side { id: tray.flock_id },
        Group { id: tray.incubator_id, until, month },
        tally.hatch_of_set(),
      )
    }
  }

  groups
}

pub spec fn Groups.is_of(self, trays: [PlacedTray], kind: Kind) -> Bool {
  every side: Side {
    every group: Group { is_rate_of(@at(side, group), trays, kind, side, group) }
  }
}

fn Groups.add(edit self, side: Side, group: Group, more: Rate) {
  edit rate = @by_side.get_or_insert(side, Map()).get_or_insert(group, no_eggs)
  rate = Rate { part: rate.part + more.part, whole: rate.whole + more.whole }
}

fn Groups.at(self, side: Side, group: Group) -> Rate {
  rates = @by_side.get(side) else return no_eggs
  rates.get(group) else no_eggs
}

// Pairs up the groups that both have had a tray of. Most of a long period's groups never went near
// either, so this goes through just the first one's.
pub fn Groups.pairings(self, first: Side, second: Side) -> List<Pairing> {
  claim result.all_distinct(it => it.group)
  claim every it in result {
    it.first == @at(first, it.group) and it.second == @at(second, it.group)
  }

  claim every group: Group {
    if @at(first, group).whole > 0 and @at(second, group).whole > 0 {
      any it in result { it.group == group }
    }
  }

  firsts = @by_side.get(first) else return []
  seconds = @by_side.get(second) else return []
  firsts.filter_map((group, rate) => Pairing { group, first: rate, second: try seconds.get(group) })
}

// The groups whose eggs the first has had, and the second hasn't.
pub fn Groups.only_in(self, first: Side, second: Side) -> List<Group> {
  rates = @by_side.get(first) else return []
  rates.keys().filter(it => @at(first, it).whole > 0 and @at(second, it).whole == 0)
}

// If the trays had held more infertile eggs, or fewer, each incubator's rates would be the same.
pub proof fn infertile_eggs_never_count(
  trays: [PlacedTray],
  changed: [PlacedTray],
  side: Side,
  group: Group,
) {
  require differ_only_in_infertile_eggs(trays, changed)
  claim if Groups.of(trays, :incubator) returns groups
      and Groups.of(changed, :incubator) returns changed_groups {
    groups.at(side, group) == changed_groups.at(side, group)
  }
}

spec fn differ_only_in_infertile_eggs(trays: [PlacedTray], changed: [PlacedTray]) -> Bool {
  trays.size == changed.size and every i, placed in trays {
    (tray, other) = (placed.tray, changed[i].tray)
    other.flock_id == tray.flock_id
      and changed[i].spell() == placed.spell()
      and changed[i].is_set_aside == placed.is_set_aside
      and other.hatched_on == tray.hatched_on
      and other.counts.hatched == tray.counts.hatched
      and other.counts.set - tray.counts.set == other.counts.infertile - tray.counts.infertile
  }
}
