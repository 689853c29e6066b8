// What a fair comparison is, in terms of the trays themselves. Only claims use this, and it shares
// no arithmetic with the code that they're about.
//
// The words here are for two incubators, and a spell counts as one. For two flocks, swap "flock"
// and "incubator".
import time
import ../share/eggs { Rate }
import ./comparison { Comparison, Group, Pairing, is_clear_lead, is_level_gap, matched, millionths }
import ./grid { total }
import ./sheet { Tray }
import ./spells { PlacedTray, Side }
import ./state { Kind }
import ./study { Study }

spec fn group_of(placed: PlacedTray, kind: Kind) -> Group {
  tray = placed.tray
  Group {
    id: if kind is :incubator { tray.flock_id } else { tray.incubator_id },
    until: if kind is :incubator { none } else { placed.until },
    month: time.YearMonth { year: tray.hatched_on.year, month: tray.hatched_on.month },
  }
}

spec fn is_in(placed: PlacedTray, kind: Kind, own: Side, group: Group) -> Bool {
  not placed.is_set_aside
    and own.id == (if kind is :incubator { placed.tray.incubator_id } else { placed.tray.flock_id })
    and own.until == (if kind is :incubator { placed.until } else { none })
    and group == group_of(placed, kind)
}

// An incubator answers only for the fertile eggs, and a flock for all of them.
pub spec fn eggs_had(trays: [PlacedTray], kind: Kind, own: Side, group: Group) -> Int {
  trays.sum(it => if is_in(it, kind, own, group) {
    it.tray.counts.set - (if kind is :incubator { it.tray.counts.infertile } else { 0 })
  } else {
    0
  })
}

pub spec fn ducklings(trays: [PlacedTray], kind: Kind, own: Side, group: Group) -> Int {
  trays.sum(it => if is_in(it, kind, own, group) { it.tray.counts.hatched } else { 0 })
}

pub spec fn is_shared(
  trays: [PlacedTray],
  kind: Kind,
  own: Side,
  rival: Side,
  group: Group,
) -> Bool {
  eggs_had(trays, kind, own, group) > 0 and eggs_had(trays, kind, rival, group) > 0
}

// Whether they've both had one flock's eggs, in any months and whatever the repairs.
pub spec fn share_a_flock(trays: [Tray], kind: Kind, id: Str, rival: Str) -> Bool {
  any flock_id: Text {
    has_had(trays, kind, id, flock_id) and has_had(trays, kind, rival, flock_id)
  }
}

pub spec fn has_had(trays: [Tray], kind: Kind, id: Str, flock_id: Str) -> Bool {
  if kind is :incubator {
    total(trays, flock_id, id, :fertile) > 0
  } else {
    total(trays, id, flock_id, :set) > 0
  }
}

pub spec fn share_a_group(trays: [PlacedTray], kind: Kind, own: Side, rival: Side) -> Bool {
  any group: Group { is_shared(trays, kind, own, rival, group) }
}

// No tray is set aside, and each machine has just one spell.
pub spec fn without_repairs(trays: [Tray]) -> [PlacedTray] {
  trays.map(tray => PlacedTray { tray, is_set_aside: false, until: none })
}

pub spec fn would_share_a_group(trays: [Tray], kind: Kind, id: Str, rival: Str) -> Bool {
  share_a_group(without_repairs(trays), kind, Side { id }, Side { id: rival })
}

// Whether there's a group that both have had, of which it hatched a smaller part than its rival.
pub spec fn ever_did_worse(trays: [PlacedTray], kind: Kind, own: Side, rival: Side) -> Bool {
  any group: Group { did_worse(trays, kind, own, rival, group) }
}

pub spec fn did_worse(
  trays: [PlacedTray],
  kind: Kind,
  own: Side,
  rival: Side,
  group: Group,
) -> Bool {
  is_shared(trays, kind, own, rival, group)
    and ducklings(trays, kind, own, group) * eggs_had(trays, kind, rival, group)
      < ducklings(trays, kind, rival, group) * eggs_had(trays, kind, own, group)
}

// With no shared group there's no comparison, and a weak or ageing flock never makes a good machine
// look bad.
pub spec fn is_fair(
  comparison: Comparison?,
  trays: [PlacedTray],
  kind: Kind,
  first: Side,
  second: Side,
) -> Bool {
  compared = comparison else return not share_a_group(trays, kind, first, second)
  share_a_group(trays, kind, first, second)
    and (if compared.first < compared.second or compared.verdict is :first_behind {
      ever_did_worse(trays, kind, first, second)
    })
    and (if compared.second < compared.first or compared.verdict is :second_behind {
      ever_did_worse(trays, kind, second, first)
    })
}

// Its figures and its verdict are the ones that NOTES.md calls for.
pub spec fn is_exact(
  comparison: Comparison?,
  studied: Study,
  kind: Kind,
  first: Side,
  second: Side,
) -> Bool {
  either_way =
    (matched_eggs(studied, kind, first, second), matched_eggs(studied, kind, second, first))
  compared = comparison else return either_way.0 == 0 and either_way.1 == 0
  compared.matched_eggs == either_way.0
    and compared.matched_eggs == either_way.1
    and compared.first == figure(studied, kind, first, second)
    and compared.second == figure(studied, kind, second, first)
    and compared.has_right_verdict()
}

pub spec fn is_clearly_behind(studied: Study, kind: Kind, own: Side, rival: Side) -> Bool {
  is_clear_lead(shortfall(studied, kind, own, rival), matched_eggs(studied, kind, own, rival))
}

pub spec fn is_level(studied: Study, kind: Kind, own: Side, rival: Side) -> Bool {
  is_level_gap(shortfall(studied, kind, own, rival), matched_eggs(studied, kind, own, rival))
}

pub spec fn shortfall(studied: Study, kind: Kind, own: Side, rival: Side) -> Int {
  figure(studied, kind, rival, own) - figure(studied, kind, own, rival)
}

// Every group that has a tray, once each.
pub spec fn groups(trays: [PlacedTray], kind: Kind) -> [Group] {
  claim result.all_distinct(it => it)
  claim every tray in trays { result.has(group_of(tray, kind)) }

  last = trays.last() else return []
  (earlier, group) = (groups(trays[..trays.size - 1], kind), group_of(last, kind))
  if earlier.has(group) { earlier } else { earlier + [group] }
}

pub spec fn matched_eggs(studied: Study, kind: Kind, own: Side, rival: Side) -> Int {
  groups(studied.placed, kind).sum(group => weight(studied.placed, kind, own, rival, group))
}

// Its weighted hatch rate against this rival, per million eggs.
pub spec fn figure(studied: Study, kind: Kind, own: Side, rival: Side) -> Int {
  all_weights = matched_eggs(studied, kind, own, rival)
  if all_weights <= 0 { return 0 }
  weighted_rates(studied, kind, own, rival) / all_weights
}

spec fn weighted_rates(studied: Study, kind: Kind, own: Side, rival: Side) -> Int {
  groups(studied.placed, kind).sum(group => weighted_rate(studied.placed, kind, own, rival, group))
}

spec fn weight(trays: [PlacedTray], kind: Kind, own: Side, rival: Side, group: Group) -> Int {
  min(eggs_had(trays, kind, own, group), eggs_had(trays, kind, rival, group))
}

spec fn weighted_rate(
  trays: [PlacedTray],
  kind: Kind,
  own: Side,
  rival: Side,
  group: Group,
) -> Int {
  own_eggs = eggs_had(trays, kind, own, group)
  rate = if own_eggs > 0 { ducklings(trays, kind, own, group) * 1_000_000 / own_eggs } else { 0 }
  weight(trays, kind, own, rival, group) * rate
}

// Each shared group has one pairing, and each pairing has what the two sides really did.
pub spec fn are_lined_up(
  pairings: [Pairing],
  trays: [PlacedTray],
  kind: Kind,
  first: Side,
  second: Side,
) -> Bool {
  pairings.all_distinct(it => it.group)
    and every it in pairings {
      is_rate_of(it.first, trays, kind, first, it.group)
        and is_rate_of(it.second, trays, kind, second, it.group)
    }
    and every group: Group {
      if is_shared(trays, kind, first, second, group) {
        any it in pairings { it.group == group }
      }
    }
}

pub spec fn is_rate_of(
  rate: Rate,
  trays: [PlacedTray],
  kind: Kind,
  own: Side,
  group: Group,
) -> Bool {
  rate.part == ducklings(trays, kind, own, group)
    and rate.whole == eggs_had(trays, kind, own, group)
}

// Two hatcheries may differ in any other trays. If the two sides did the same in each group that
// they share, they get the same matched eggs, rates and verdict.
pub proof fn other_eggs_change_nothing(
  studied: Study,
  changed: Study,
  kind: Kind,
  first: Side,
  second: Side,
) {
  require every group: Group {
    if is_shared(studied.placed, kind, first, second, group)
        or is_shared(changed.placed, kind, first, second, group) {
      did_the_same(studied.placed, changed.placed, kind, first, group)
        and did_the_same(studied.placed, changed.placed, kind, second, group)
    }
  }

  claim if studied.compare(kind, first, second) returns before
      and changed.compare(kind, first, second) returns after {
    (before is none) == (after is none)
      and before?.matched_eggs == after?.matched_eggs
      and before?.first == after?.first
      and before?.second == after?.second
      and before?.verdict == after?.verdict
  }

  sums_are_unchanged(studied, changed, kind, first, second)
  sums_are_unchanged(studied, changed, kind, second, first)
}

// Whether one spell is clearly behind another depends on nothing but their own trays.
pub proof fn only_own_trays_count(studied: Study, changed: Study, own: Side, rival: Side) {
  require differ_only_outside(studied.placed, changed.placed, own)
  require differ_only_outside(studied.placed, changed.placed, rival)
  claim is_clearly_behind(studied, :incubator, own, rival)
    == is_clearly_behind(changed, :incubator, own, rival)

  prove every group: Group {
    did_the_same(studied.placed, changed.placed, :incubator, own, group)
      and did_the_same(studied.placed, changed.placed, :incubator, rival, group)
  }

  sums_are_unchanged(studied, changed, :incubator, own, rival)
  sums_are_unchanged(studied, changed, :incubator, rival, own)
}

pub spec fn differ_only_outside(trays: [PlacedTray], changed: [PlacedTray], spell: Side) -> Bool {
  trays.size == changed.size and every i, it in trays {
    changed[i] == it or (is_outside(it, spell) and is_outside(changed[i], spell))
  }
}

spec fn is_outside(placed: PlacedTray, spell: Side) -> Bool {
  placed.is_set_aside or placed.spell() != spell
}

spec fn did_the_same(
  trays: [PlacedTray],
  changed: [PlacedTray],
  kind: Kind,
  own: Side,
  group: Group,
) -> Bool {
  eggs_had(trays, kind, own, group) == eggs_had(changed, kind, own, group)
    and ducklings(trays, kind, own, group) == ducklings(changed, kind, own, group)
}

proof fn sums_are_unchanged(studied: Study, changed: Study, kind: Kind, own: Side, rival: Side) {
  require every group: Group {
    weight(studied.placed, kind, own, rival, group)
        == weight(changed.placed, kind, own, rival, group)
      and weighted_rate(studied.placed, kind, own, rival, group)
        == weighted_rate(changed.placed, kind, own, rival, group)
  }

  claim matched_eggs(studied, kind, own, rival) == matched_eggs(changed, kind, own, rival)
  claim weighted_rates(studied, kind, own, rival) == weighted_rates(changed, kind, own, rival)

  sums_need_only_shared_groups(groups(studied.placed, kind), changed, kind, own, rival)
}

// Sums over the pairings are sums over the trays.
pub proof fn sums_agree(
  pairings: [Pairing],
  studied: Study,
  kind: Kind,
  first: Side,
  second: Side,
) {
  require are_lined_up(pairings, studied.placed, kind, first, second)
  claim pairings.sum(it => matched(it)) == matched_eggs(studied, kind, first, second)
  claim pairings.sum(it => matched(it)) == matched_eggs(studied, kind, second, first)
  claim pairings.sum(it => matched(it) * millionths(it.first))
    == weighted_rates(studied, kind, first, second)
  claim pairings.sum(it => matched(it) * millionths(it.second))
    == weighted_rates(studied, kind, second, first)

  spec paired = pairings.map(it => it.group)
  sums_need_only_shared_groups(paired, studied, kind, first, second)
  sums_need_only_shared_groups(paired, studied, kind, second, first)
}

// Any list of groups gives the same sums, so long as it has each shared one once.
proof fn sums_need_only_shared_groups(
  listed: [Group],
  studied: Study,
  kind: Kind,
  own: Side,
  rival: Side,
) {
  spec trays = studied.placed

  require listed.all_distinct(it => it)
  require every group: Group {
    if is_shared(trays, kind, own, rival, group) { listed.has(group) }
  }

  claim listed.sum(it => weight(trays, kind, own, rival, it))
    == matched_eggs(studied, kind, own, rival)
  claim listed.sum(it => weighted_rate(trays, kind, own, rival, it))
    == weighted_rates(studied, kind, own, rival)

  sums_alike(listed, groups(trays, kind), it => weight(trays, kind, own, rival, it))
  sums_alike(listed, groups(trays, kind), it => weighted_rate(trays, kind, own, rival, it))
}

// Two lists have the same sum if they differ only in their order, and in items that add nothing.
proof fn sums_alike(these: [Group], those: [Group], amount: fn(Group) -> Int) {
  require these.all_distinct(it => it) and those.all_distinct(it => it)
  require every it in these { amount(it) == 0 or those.has(it) }
  require every it in those { amount(it) == 0 or these.has(it) }
  claim these.sum(amount) == those.sum(amount)

  last = these.last() else return
  if those.find(last) is some(at) {
    sums_alike(these[..these.size - 1], those.without(at), amount)
  } else {
    sums_alike(these[..these.size - 1], those, amount)
  }
}
