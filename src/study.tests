// Drawn hatcheries go through the real server, and its results are checked against a plain list of
// trays. This covers what the claims leave out: the orders, the counts in a finding, each day's
// hatch, and a pair's own screen.
import random
import server/scenarios
import ../share/eggs { Counts, Rate }
import ./comparison { Verdict }
import ./findings { Finding }
import ./helpers { Hatchery, counts, open_hatchery }
import ./main { play }
import ./matchups { Matchup }
import ./results

with scenarios

const flock_names: List<Text> = ["North", "South", "West"]
const machine_names: List<Text> = ["M1", "M2", "M3", "M10"]

// The first two of these are too old for the last 30 days.
const days: List<Text> = ["2026-02-14", "2027-01-30", "2027-01-31", "2027-02-14", "2027-03-01"]

data PlainTray { flock: Text, machine: Text, day: Text, eggs: Counts }

// Returns the trays that should count.
fn hand_in_trays(farm: Hatchery, seed: Int, period: Period) -> List<PlainTray> {
  var rng = random.new(seed), counted = List<PlainTray>()
  for number in 0..30 {
    set = 1 + rng.below(600)
    infertile = if rng.below(8) == 0 { set } else { rng.below(set / 2 + 1) }
    hatched = rng.below(set - infertile + 1)
    eggs = counts(set, infertile, rng.below(set - infertile - hatched + 1), hatched)
    (flock, machine, day) =
      (flock_names[rng.below(3)], machine_names[rng.below(4)], days[rng.below(5)])
    tray = farm.tray("T{number}", flock, machine, eggs, on: day)
    id = farm.hand_in(tray)

    // A sheet stops after any of these steps, though most stop at an acceptance.
    steps = [0, 1, 1, 1, 1, 2, 3, 4, 4][rng.below(9)]
    if steps >= 1 { farm.accept(id) }
    if steps >= 2 { farm.send_back(id) }
    if steps >= 3 { farm.correct(id, tray) }
    if steps >= 4 { farm.accept(id) }
    if steps is 1 | 4 and (period is :all_time or day > days[1]) {
      counted.push(PlainTray { flock, machine, day, eggs })
    }
  }

  counted
}

fn tally(trays: [PlainTray]) -> Tally {
  Tally {
    trays: trays.size,
    set: trays.sum(it => it.eggs.set),
    infertile: trays.sum(it => it.eggs.infertile),
    broken: trays.sum(it => it.eggs.broken),
    hatched: trays.sum(it => it.eggs.hatched),
  }
}

fn in_square(trays: [PlainTray], flock: Str, machine: Str) -> List<PlainTray> {
  trays.filter(it => it.flock == flock and it.machine == machine)
}

fn check_square(farm: Hatchery, period: Period, trays: [PlainTray], flock: Str, machine: Str) {
  own = in_square(trays, flock, machine)
  by_day = days.map(day => (copy day, tally(own.filter(it => it.day == day))))
  sent = farm.malee.send(Server.results.square(period, farm.id(flock), farm.id(machine)))
  expect sent.hatches.map(it => ("{it.day}", it.tally)) == by_day.filter(it => it.1.trays > 0)
}

// What the two sides did with one flock, or in one incubator, in a month such as "2027-01".
data PlainGroup { name: Text, month: Text, first: Rate, second: Rate }

fn plain_rate(trays: [PlainTray], kind: Kind, own: Str, name: Str, month: Str) -> Rate {
  in_month = trays.filter(it => it.day.starts_with(month))
  match kind {
    :incubator => tally(in_square(in_month, name, own)).hatch_rate()
    :flock => tally(in_square(in_month, own, name)).hatch_of_set()
  }
}

fn plain_groups(trays: [PlainTray], kind: Kind, pair: Matchup) -> List<PlainGroup> {
  var groups = List<PlainGroup>()
  for name in if kind is :incubator { flock_names } else { machine_names } {
    for month in ["2026-02", "2027-01", "2027-02", "2027-03"] {
      first = plain_rate(trays, kind, pair.first.name, name, month)
      second = plain_rate(trays, kind, pair.second.name, name, month)
      groups.push(PlainGroup { name, month, first, second })
    }
  }

  groups
}

fn weight(group: PlainGroup) -> Int { min(group.first.whole, group.second.whole) }

fn check_figures(pair: Matchup, shared: [PlainGroup]) {
  expect (pair.comparison is none) == shared.is_empty()
  found = pair.comparison else return
  eggs = shared.sum(it => weight(it))
  expect found.matched_eggs == eggs and found.shared_count == Set.of(shared.map(it => it.name)).size
  expect found.first == shared.sum(it => weight(it) * it.first.per_million()) / eggs
  expect found.second == shared.sum(it => weight(it) * it.second.per_million()) / eggs
}

fn check_pair(farm: Hatchery, period: Period, trays: [PlainTray], kind: Kind, pair: Matchup) {
  groups = plain_groups(trays, kind, pair)
  shared = groups.filter(it => weight(it) > 0)
  left_out = groups.filter(it => weight(it) == 0 and it.first.whole + it.second.whole > 0)
  has_any_in_common =
    groups.any(a => a.first.whole > 0 and groups.any(b => b.name == a.name and b.second.whole > 0))
  check_figures(pair, shared)
  expect (pair.obstacle == :different_months) == (shared.is_empty() and has_any_in_common)

  sent = farm.malee.send(Server.matchups.one(period, kind, pair.first.side(), pair.second.side()))
  expect sent.matchup == pair
  expect shared == sent.shared.map(it => {
    PlainGroup {
      name: it.group.source.name,
      month: "{it.group.month}",
      first: it.first,
      second: it.second,
    }
  })

  expect sent.left_out.map(it => "{it.source.name} {it.month}")
    == left_out.map(it => "{it.name} {it.month}")
}

// A finding has to tell the same story as the list of pairs.
fn check_finding(finding: Finding, pairs: [Matchup]) {
  expect finding.pairs == pairs.size
  expect finding.level_pairs == pairs.count(it => it.comparison?.verdict == :level)
  expect Set.of(finding.suspects.map(it => it.who.id)).size == finding.suspects.size
  var ranks = List<(Int, Int)>()
  for suspect in finding.suspects {
    var compared_with = 0, gaps = List<Int>()
    for pair in pairs {
      found = pair.comparison else continue
      if pair.first != suspect.who and pair.second != suspect.who { continue }
      compared_with += 1
      behind: Verdict = if pair.first == suspect.who { :first_behind } else { :second_behind }
      if found.verdict == behind { gaps.push((found.first - found.second).abs()) }
    }

    expect suspect.lag.map(it => (it.behind, it.compared_with, it.widest_gap))
      == gaps.max().map(widest => (Int(gaps.size), compared_with, widest))
    ranks.push((gaps.size, gaps.max() else 0))
  }

  expect ranks == ranks.sorted().reversed()
}

test "every result agrees with a plain list of the trays that should count" {
  (seed, period) = (each(0..8), each(Period.month, Period.all_time))
  play(() => {
    var farm = open_hatchery()
    farm.add(:incubator, "M10")
    trays = hand_in_trays(farm, seed, period)
    flocks = flock_names.filter(name => trays.any(it => it.flock == name))
    machines = machine_names.filter(name => trays.any(it => it.machine == name))

    overview = farm.malee.send(Server.results.overview(period))
    expect overview.total == tally(trays)
    expect overview.incubators.map(it => it.name) == machines
    expect overview.rows.map(it => it.flock.name) == flocks
    for row in overview.rows {
      expect row.squares == machines.map(name => tally(in_square(trays, row.flock.name, name)))
      for name in machines { check_square(farm, period, trays, row.flock.name, name) }
    }

    pairs = farm.malee.send(Server.matchups.list(period, :incubator))
    expect pairs.size == machines.size * (machines.size - 1) / 2
    flock_pairs = farm.malee.send(Server.matchups.list(period, :flock))
    for pair in pairs { check_pair(farm, period, trays, :incubator, pair) }
    for pair in flock_pairs { check_pair(farm, period, trays, :flock, pair) }
    check_finding(overview.about_incubators, pairs)
    check_finding(overview.about_flocks, flock_pairs)
  })
}
