// What a fair comparison is, in terms of the trays themselves. Only claims use this, and it shares
// no arithmetic with the code that they're about.
//
// The words here are for two incubators. For two flocks, swap "flock" and "incubator".
import ../share/eggs { Rate }
import ./comparison { Comparison, Group, Pairing, is_clear_lead, is_level_gap, matched, millionths }
import ./grid { Named, total }
import ./sheet { Tray }
import ./state { Kind }
import ./study { Study }

// An incubator answers only for the fertile eggs, and a flock for all of them.
pub spec fn eggs_had(trays: [Tray], kind: Kind, id: Str, flock_id: Str) -> Int {
  if kind is :incubator {
    total(trays, flock_id, id, :fertile)
  } else {
    total(trays, id, flock_id, :set)
  }
}

pub spec fn ducklings(trays: [Tray], kind: Kind, id: Str, flock_id: Str) -> Int {
  if kind is :incubator {
    total(trays, flock_id, id, :hatched)
  } else {
    total(trays, id, flock_id, :hatched)
  }
}

spec fn is_in(tray: Tray, kind: Kind, id: Str, group: Group) -> Bool {
  id == (if kind is :incubator { tray.incubator_id } else { tray.flock_id })
    and group.id == (if kind is :incubator { tray.flock_id } else { tray.incubator_id })
    and group.month.year == tray.hatched_on.year
    and group.month.month == tray.hatched_on.month
}

pub spec fn eggs_of(trays: [Tray], kind: Kind, id: Str, group: Group) -> Int {
  trays.sum(it => if is_in(it, kind, id, group) {
    it.counts.set - (if kind is :incubator { it.counts.infertile } else { 0 })
  } else {
    0
  })
}

pub spec fn ducklings_of(trays: [Tray], kind: Kind, id: Str, group: Group) -> Int {
  trays.sum(it => if is_in(it, kind, id, group) { it.counts.hatched } else { 0 })
}

pub spec fn is_shared(trays: [Tray], kind: Kind, id: Str, rival: Str, group: Group) -> Bool {
  eggs_of(trays, kind, id, group) > 0 and eggs_of(trays, kind, rival, group) > 0
}

pub spec fn share_a_group(trays: [Tray], kind: Kind, id: Str, rival: Str) -> Bool {
  any group: Group { is_shared(trays, kind, id, rival, group) }
}

// Whether there's a group that both have had, of which it hatched a smaller part than its rival.
pub spec fn ever_did_worse(trays: [Tray], kind: Kind, id: Str, rival: Str) -> Bool {
  any group: Group { did_worse(trays, kind, id, rival, group) }
}

pub spec fn did_worse(trays: [Tray], kind: Kind, id: Str, rival: Str, group: Group) -> Bool {
  is_shared(trays, kind, id, rival, group)
    and ducklings_of(trays, kind, id, group) * eggs_of(trays, kind, rival, group)
      < ducklings_of(trays, kind, rival, group) * eggs_of(trays, kind, id, group)
}

// With no shared group there's no comparison, and a weak or ageing flock never makes a good machine
// look bad.
pub spec fn is_fair(
  compared: Comparison?,
  trays: [Tray],
  kind: Kind,
  first: Str,
  second: Str,
) -> Bool {
  found = compared else return not share_a_group(trays, kind, first, second)
  share_a_group(trays, kind, first, second)
    and (if found.first < found.second or found.verdict is :first_behind {
      ever_did_worse(trays, kind, first, second)
    })
    and (if found.second < found.first or found.verdict is :second_behind {
      ever_did_worse(trays, kind, second, first)
    })
}

// Its figures and its verdict are the ones that NOTES.md calls for.
pub spec fn is_exact(
  compared: Comparison?,
  studied: Study,
  kind: Kind,
  first: Str,
  second: Str,
) -> Bool {
  either_way =
    (matched_eggs(studied, kind, first, second), matched_eggs(studied, kind, second, first))
  found = compared else return either_way.0 == 0 and either_way.1 == 0
  found.matched_eggs == either_way.0
    and found.matched_eggs == either_way.1
    and found.first == figure(studied, kind, first, second)
    and found.second == figure(studied, kind, second, first)
    and found.has_right_verdict()
}

pub spec fn is_clearly_behind(studied: Study, kind: Kind, id: Str, rival: Str) -> Bool {
  is_clear_lead(shortfall(studied, kind, id, rival), matched_eggs(studied, kind, id, rival))
}

pub spec fn is_level(studied: Study, kind: Kind, id: Str, rival: Str) -> Bool {
  is_level_gap(shortfall(studied, kind, id, rival), matched_eggs(studied, kind, id, rival))
}

pub spec fn shortfall(studied: Study, kind: Kind, id: Str, rival: Str) -> Int {
  figure(studied, kind, rival, id) - figure(studied, kind, id, rival)
}

pub spec fn flocks(studied: Study, kind: Kind) -> [Named] {
  if kind is :incubator { studied.flocks } else { studied.incubators }
}

pub spec fn matched_eggs(studied: Study, kind: Kind, id: Str, rival: Str) -> Int {
  flocks(studied, kind).sum(flock => weight(studied.trays, kind, id, rival, flock.id))
}

// Its weighted hatch rate against this rival, per million eggs.
pub spec fn figure(studied: Study, kind: Kind, id: Str, rival: Str) -> Int {
  all_weights = matched_eggs(studied, kind, id, rival)
  if all_weights <= 0 { return 0 }
  flocks(studied, kind).sum(flock => weighted_rate(studied.trays, kind, id, rival, flock.id))
    / all_weights
}

spec fn weight(trays: [Tray], kind: Kind, id: Str, rival: Str, flock_id: Str) -> Int {
  min(eggs_had(trays, kind, id, flock_id), eggs_had(trays, kind, rival, flock_id))
}

spec fn weighted_rate(trays: [Tray], kind: Kind, id: Str, rival: Str, flock_id: Str) -> Int {
  own_eggs = eggs_had(trays, kind, id, flock_id)
  rate = if own_eggs > 0 { ducklings(trays, kind, id, flock_id) * 1_000_000 / own_eggs } else { 0 }
  weight(trays, kind, id, rival, flock_id) * rate
}

// There's a pairing for each flock, with what the two sides really did with it.
pub spec fn are_lined_up(
  pairings: [Pairing],
  studied: Study,
  kind: Kind,
  first: Str,
  second: Str,
) -> Bool {
  pairings.size == flocks(studied, kind).size and every i, flock in flocks(studied, kind) {
    pairings[i].name == flock.name
      and is_rate_of(pairings[i].first, studied.trays, kind, first, flock.id)
      and is_rate_of(pairings[i].second, studied.trays, kind, second, flock.id)
  }
}

spec fn is_rate_of(rate: Rate, trays: [Tray], kind: Kind, id: Str, flock_id: Str) -> Bool {
  rate.part == ducklings(trays, kind, id, flock_id)
    and rate.whole == eggs_had(trays, kind, id, flock_id)
}

// Going through the listed flocks misses no eggs.
pub proof fn lists_each_flock(studied: Study, kind: Kind, id: Text, flock_id: Text) {
  claim if eggs_had(studied.trays, kind, id, flock_id) > 0 {
    any flock in flocks(studied, kind) { flock.id == flock_id }
  }
}

// Sums over the pairings are sums over the trays.
pub proof fn sums_agree(
  pairings: [Pairing],
  studied: Study,
  kind: Kind,
  first: Text,
  second: Text,
) {
  require are_lined_up(pairings, studied, kind, first, second)

  spec listed = flocks(studied, kind)
  claim pairings.sum(it => matched(it)) == matched_eggs(studied, kind, first, second)
  claim pairings.sum(it => matched(it)) == matched_eggs(studied, kind, second, first)
  claim pairings.sum(it => matched(it) * millionths(it.first))
    == listed.sum(flock => weighted_rate(studied.trays, kind, first, second, flock.id))
  claim pairings.sum(it => matched(it) * millionths(it.second))
    == listed.sum(flock => weighted_rate(studied.trays, kind, second, first, flock.id))

  // Each pair of sums agrees term by term, though the prover only has to be told of this one.
  prove pairings.map(it => matched(it) * millionths(it.second))
    == listed.map(flock => weighted_rate(studied.trays, kind, second, first, flock.id))
}
