// Compares two incubators on the groups that they've shared. Two flocks are compared in just the
// same way.
import time
import ../share/eggs { Rate, million }

// One flock's trays that hatched in one calendar month. When flocks are compared, `id` is an
// incubator's, and `until` says which of its spells.
pub data Group { id: Text, until: time.Date? = none, month: time.YearMonth }

// How each of the two sides did with one group.
pub data Pairing { group: Group, first: Rate, second: Rate }

pub type Verdict = first_behind | second_behind | level | too_early

// `first` and `second` are the two sides' hatches, per million eggs. `shared_count` has each flock
// once, in however many months it was shared.
pub data Comparison {
  shared_count: Int,
  matched_eggs: Int,
  first: Int,
  second: Int,
  verdict: Verdict,
}

// These limits are copied from NOTES.md, so that a slip in the constants below can't change them.
// A gap that's within 2 in a million of one counts as being on it.
pub spec fn Comparison.has_right_verdict(self) -> Bool {
  (@verdict is :first_behind) == is_clear_lead(@second - @first, @matched_eggs)
    and (@verdict is :second_behind) == is_clear_lead(@first - @second, @matched_eggs)
    and (@verdict is :level) == is_level_gap(@first - @second, @matched_eggs)
}

// It's under 5 points, on at least 200 eggs.
pub spec fn is_level_gap(gap: Int, eggs: Int) -> Bool { gap.abs() < 50_000 - 2 and eggs >= 200 }

// It's at least 5 points, on at least 50 eggs, and is more than √(6 ÷ eggs).
pub spec fn is_clear_lead(gap: Int, eggs: Int) -> Bool {
  gap >= 50_000 - 2 and eggs >= 50 and (gap - 2) * (gap - 2) * eggs > 6 * 1_000_000 * 1_000_000
}

// Each side's figure is the average of its rates, in which a group weighs as much as the smaller of
// its two counts of eggs. So one that isn't shared weighs nothing. Each division rounds down.
pub spec fn Comparison.averages(self, pairings: [Pairing]) -> Bool {
  @shared_count == Set.of(pairings.filter(it => matched(it) > 0).map(it => it.group.id)).size
    and @matched_eggs == pairings.sum(it => matched(it))
    and @matched_eggs > 0
    and @first == pairings.sum(it => matched(it) * millionths(it.first)) / @matched_eggs
    and @second == pairings.sum(it => matched(it) * millionths(it.second)) / @matched_eggs
}

pub spec fn matched(pairing: Pairing) -> Int { min(pairing.first.whole, pairing.second.whole) }

pub spec fn millionths(rate: Rate) -> Int {
  if rate.whole > 0 { rate.part * 1_000_000 / rate.whole } else { 0 }
}

pub fn compare(pairings: [Pairing]) -> Comparison? {
  // There's a comparison exactly when the two have something in common, and only that is in it.
  claim (result is none) == every it in pairings { it.first.whole == 0 or it.second.whole == 0 }
  claim result == weigh(pairings.filter(it => it.first.whole > 0 and it.second.whole > 0))
  claim if result is some(compared) { compared.averages(pairings) }
  claim if result is some(compared) { compared.has_right_verdict() }

  // A side that does at least as well in each shared group is never rated lower, however many of a
  // weak flock's eggs it was given.
  claim if result is some(compared) and every it in pairings { is_at_least(it.first, it.second) } {
    compared.first >= compared.second and compared.verdict != :first_behind
  }

  claim if result is some(compared) and every it in pairings { is_at_least(it.second, it.first) } {
    compared.second >= compared.first and compared.verdict != :second_behind
  }

  shared = pairings.filter(pairing => pairing.weight() > 0)
  prove shared == pairings.filter(it => matched(it) > 0)
  prove every it in shared {
    keeps_order(it.first, it.second) and keeps_order(it.second, it.first)
  } by {
    rounding_keeps_order(it.first, it.second)
    rounding_keeps_order(it.second, it.first)
  }

  weigh(shared)
}

spec fn is_at_least(a: Rate, b: Rate) -> Bool { a.part * b.whole >= b.part * a.whole }

spec fn keeps_order(a: Rate, b: Rate) -> Bool {
  not is_at_least(a, b) or a.per_million() >= b.per_million()
}

proof fn rounding_keeps_order(a: Rate, b: Rate) {
  require a.whole > 0 and b.whole > 0
  claim keeps_order(a, b)

  if is_at_least(a, b) {
    lower = b.per_million()
    prove lower * a.whole * b.whole <= a.part * million * b.whole
  }
}

// A group weighs the same on both sides, so it doesn't matter which of them got more of its eggs.
pub fn Pairing.weight(self) -> Int { min(@first.whole, @second.whole) }

fn weigh(shared: [Pairing]) -> Comparison? {
  claim if result is some(compared) and every it in shared { matched(it) > 0 } {
    compared.averages(shared)
  }

  claim if result is some(compared) { compared.has_right_verdict() }
  claim if result is some(compared)
      and every it in shared { it.first.per_million() >= it.second.per_million() } {
    compared.first >= compared.second
  }

  claim if result is some(compared)
      and every it in shared { it.second.per_million() >= it.first.per_million() } {
    compared.second >= compared.first
  }

  matched_eggs = shared.sum(it => it.weight())
  if matched_eggs == 0 { return none }

  first = shared.sum(it => it.weight() * it.first.per_million()) / matched_eggs
  second = shared.sum(it => it.weight() * it.second.per_million()) / matched_eggs
  prove first == shared.sum(it => matched(it) * millionths(it.first)) / matched_eggs
  prove second == shared.sum(it => matched(it) * millionths(it.second)) / matched_eggs
  prove if every it in shared { it.first.per_million() >= it.second.per_million() } {
    first >= second
  }

  prove if every it in shared { it.second.per_million() >= it.first.per_million() } {
    second >= first
  }

  Comparison {
    shared_count: Set.of(shared.map(it => it.group.id)).size,
    matched_eggs,
    first,
    second,
    verdict: judge(first - second, matched_eggs),
  }
}

const gap_that_matters = 5 * million / 100
pub const least_eggs_to_blame = 50
const least_eggs_to_call_level = 200

// Each side's figure has been rounded down twice, so a gap can be out by almost this much. One
// that's as near as this to a limit counts as being on it, which round numbers of eggs often are.
const rounding_error = 2

fn judge(gap: Int, matched_eggs: Int) -> Verdict {
  claim (result is :first_behind) == is_clear_lead(-gap, matched_eggs)
  claim (result is :second_behind) == is_clear_lead(gap, matched_eggs)
  claim (result is :level) == is_level_gap(gap, matched_eggs)

  if gap.abs() + rounding_error < gap_that_matters {
    return if matched_eggs >= least_eggs_to_call_level { :level } else { :too_early }
  }

  if matched_eggs < least_eggs_to_blame
      or could_be_chance(gap.abs() - rounding_error, matched_eggs) {
    return :too_early
  }

  if gap < 0 { :first_behind } else { :second_behind }
}

// If each egg hatches or fails by itself, the standard error of a gap is at most
// √(1 / (2 × matched eggs)). This asks whether the gap is within about three and a half of those.
// The usual two would do for one pair, but 20 machines make 190.
fn could_be_chance(gap: Int, matched_eggs: Int) -> Bool {
  gap * gap <= 6 * million * million / matched_eggs
}
