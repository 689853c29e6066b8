// Adds trays up by group, which is what a comparison goes by. A flock's eggs get worse as it ages,
// so only those of the same month are alike.
//
// The words here are for incubators. For flocks, swap "flock" and "incubator".
import ../share/eggs { Rate, Tally }
import ./comparison { Group, Pairing }
import ./fairness { is_rate_of }
import ./sheet { Tray }
import ./state { Kind }

// How each incubator did with each group that it had.
pub type Groups { by_side: Map<Text, Map<Group, Rate>> = Map() }

const no_eggs = Rate { part: 0, whole: 0 }

pub fn Groups.of(trays: [Tray], kind: Kind) -> Groups {
  claim result.is_of(trays, kind)

  var groups = Groups {}
  for done, tray in trays {
    invariant groups.is_of(trays[..done], kind)

    (tally, month) = (Tally.of(tray.counts), tray.hatched_on.year_month())
    match kind {
      :incubator =>
        groups.add(tray.incubator_id, Group { id: tray.flock_id, month }, tally.hatch_rate())
      :flock =>
        groups.add(tray.flock_id, Group { id: tray.incubator_id, month }, tally.hatch_of_set())
    }
  }

  groups
}

pub spec fn Groups.is_of(self, trays: [Tray], kind: Kind) -> Bool {
  every id: Text {
    every group: Group { is_rate_of(@at(id, group), trays, kind, id, group) }
  }
}

fn Groups.add(edit self, id: Str, group: Group, more: Rate) {
  edit rate = @by_side.get_or_insert(id, Map()).get_or_insert(group, no_eggs)
  rate = Rate { part: rate.part + more.part, whole: rate.whole + more.whole }
}

fn Groups.at(self, id: Str, group: Group) -> Rate {
  rates = @by_side.get(id) else return no_eggs
  rates.get(group) else no_eggs
}

// Pairs up the groups that both have had a tray of. Most of a long period's groups never went near
// either, so this goes through just the first one's.
pub fn Groups.pairings(self, first_id: Str, second_id: Str) -> List<Pairing> {
  claim result.all_distinct(it => it.group)
  claim every it in result {
    it.first == @at(first_id, it.group) and it.second == @at(second_id, it.group)
  }

  claim every group: Group {
    if @at(first_id, group).whole > 0 and @at(second_id, group).whole > 0 {
      any it in result { it.group == group }
    }
  }

  firsts = @by_side.get(first_id) else return []
  seconds = @by_side.get(second_id) else return []
  firsts.filter_map((group, first) => Pairing { group, first, second: try seconds.get(group) })
}

// The groups whose eggs the first has had, and the second hasn't.
pub fn Groups.only_in(self, first_id: Str, second_id: Str) -> List<Group> {
  rates = @by_side.get(first_id) else return []
  rates.keys().filter(it => @at(first_id, it).whole > 0 and @at(second_id, it).whole == 0)
}

// If the trays had held more infertile eggs, or fewer, each incubator's rates would be the same.
pub proof fn infertile_eggs_never_count(trays: [Tray], changed: [Tray], id: Text, group: Group) {
  require differ_only_in_infertile_eggs(trays, changed)
  claim if Groups.of(trays, :incubator) returns groups
      and Groups.of(changed, :incubator) returns changed_groups {
    groups.at(id, group) == changed_groups.at(id, group)
  }
}

spec fn differ_only_in_infertile_eggs(trays: [Tray], changed: [Tray]) -> Bool {
  trays.size == changed.size and every i, tray in trays {
    changed[i].flock_id == tray.flock_id
      and changed[i].incubator_id == tray.incubator_id
      and changed[i].hatched_on == tray.hatched_on
      and changed[i].counts.hatched == tray.counts.hatched
      and changed[i].counts.set - tray.counts.set
        == changed[i].counts.infertile - tray.counts.infertile
  }
}
