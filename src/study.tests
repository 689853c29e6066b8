// Drawn hatcheries go through the real server, and its results are checked against a plain list of
// trays. This covers what the claims leave out: the orders, the counts in a finding, each day's
// hatch, a pair's own screen, and whether each repair worked.
import random
import server/scenarios
import ../share/eggs { Counts, Rate }
import ./comparison { Verdict }
import ./findings { Finding, Suspect }
import ./helpers { Hatchery, counts, open_hatchery }
import ./main { play }
import ./matchups { Matchup, Obstacle }
import ./recoveries { Recovery, SpellReport }
import ./results

with scenarios

const flock_names: List<Text> = ["North", "South", "West"]
const machine_names: List<Text> = ["M1", "M2", "M3", "M10"]

// The first two of these are too old for the last 30 days.
const days: List<Text> = ["2026-02-14", "2027-01-30", "2027-01-31", "2027-02-14", "2027-03-01"]

// These are on some of those days, or 27 or 28 days before them.
const repair_days: List<Text> = [
  "2026-02-14", "2027-01-03", "2027-01-17", "2027-01-31", "2027-02-01", "2027-02-14",
]

// `spell` is a label, which is none if the tray is set aside.
data PlainTray { flock: Text, machine: Text, day: Text, eggs: Counts, spell: Text? }

// Each machine's repairs that are in force, from the earliest on.
type PlainRepairs = Map<Text, List<Text>>

fn record_repairs(farm: Hatchery, seed: Int) -> PlainRepairs {
  var rng = random.new(seed), repairs = PlainRepairs()
  for machine in machine_names {
    var drawn = repair_days.filter(_ => rng.below(4) == 0)
    rng.shuffle(edit drawn)
    for on in drawn {
      id = farm.repair(machine, on)
      if rng.below(4) == 0 {
        farm.cancel_repair(id)
      } else {
        repairs.get_or_insert(machine, []).push(on)
      }
    }

    repairs.get_or_insert(machine, []).sort()
  }

  repairs
}

fn repairs_of(repairs: PlainRepairs, machine: Str) -> List<Text> { repairs.get(machine) else [] }

fn days_between(first: Str, last: Str) -> Int {
  helpers.day(last).day_number() - helpers.day(first).day_number()
}

// A label is a name and two ends, such as "M1 2027-01-03..", or for a flock "North ..".
fn spells_of(repairs: PlainRepairs, name: Str) -> List<Text> {
  var labels = List<Text>(), start = ""
  for end in repairs_of(repairs, name) {
    labels.push("{name} {start}..{end}")
    start = end
  }

  labels.push("{name} {start}..")
  labels
}

fn label(side: NamedSide) -> Text {
  "{side.name} {side.since.map(it => "{it}") else ""}..{side.until.map(it => "{it}") else ""}"
}

fn is_latest(spell: Str) -> Bool { spell.ends_with("..") }

fn spell_on(repairs: PlainRepairs, machine: Str, day: Str) -> Text? {
  if repairs_of(repairs, machine).any(on => days_between(on, day) is 1..=27) { return none }
  spells_of(repairs, machine)[repairs_of(repairs, machine).count(on => on < day)]
}

// Returns the trays that should count.
fn hand_in_trays(
  farm: Hatchery,
  seed: Int,
  period: Period,
  repairs: PlainRepairs,
) -> List<PlainTray> {
  var rng = random.new(seed), counted = List<PlainTray>()
  for number in 0..30 {
    set = 1 + rng.below(600)
    infertile = if rng.below(8) == 0 { set } else { rng.below(set / 2 + 1) }
    hatched = rng.below(set - infertile + 1)
    eggs = counts(set, infertile, rng.below(set - infertile - hatched + 1), hatched)
    (flock, machine, day) =
      (flock_names[rng.below(3)], machine_names[rng.below(4)], days[rng.below(5)])
    tray = farm.tray("T{number}", flock, machine, eggs, on: day)
    id = farm.hand_in(tray)

    // A sheet stops after any of these steps, though most stop at an acceptance.
    steps = [0, 1, 1, 1, 1, 2, 3, 4, 4][rng.below(9)]
    if steps >= 1 { farm.accept(id) }
    if steps >= 2 { farm.send_back(id) }
    if steps >= 3 { farm.correct(id, tray) }
    if steps >= 4 { farm.accept(id) }
    if steps is 1 | 4 and (period is :all_time or day > days[1]) {
      counted.push(PlainTray { flock, machine, day, eggs, spell: spell_on(repairs, machine, day) })
    }
  }

  counted
}

fn tally(trays: [PlainTray]) -> Tally {
  Tally {
    trays: trays.size,
    set: trays.sum(it => it.eggs.set),
    infertile: trays.sum(it => it.eggs.infertile),
    broken: trays.sum(it => it.eggs.broken),
    hatched: trays.sum(it => it.eggs.hatched),
  }
}

fn in_square(trays: [PlainTray], flock: Str, machine: Str) -> List<PlainTray> {
  trays.filter(it => it.flock == flock and it.machine == machine)
}

fn check_square(farm: Hatchery, period: Period, trays: [PlainTray], flock: Str, machine: Str) {
  own = in_square(trays, flock, machine)
  by_day = days.map(day => (copy day, tally(own.filter(it => it.day == day))))
  sent = farm.malee.send(Server.results.square(period, farm.id(flock), farm.id(machine)))
  expect sent.hatches.map(it => ("{it.day}", it.tally)) == by_day.filter(it => it.1.trays > 0)
  expect own.all(
    tray => sent.hatches.any(
      it => "{it.day}" == tray.day and it.is_set_aside == (tray.spell is none)
    )
  )
}

// What the two sides did with one flock, or in one spell, in a month such as "2027-01".
data PlainGroup { name: Text, month: Text, first: Rate, second: Rate }

fn plain_rate(trays: [PlainTray], kind: Kind, own: Str, name: Str, month: Str) -> Rate {
  in_month = trays.filter(it => it.day.starts_with(month))
  (flock, spell) = if kind is :incubator { (name, own) } else { (own, name) }
  eggs = tally(in_month.filter(it => "{it.flock} .." == flock and it.spell == spell))
  match kind {
    :incubator => eggs.hatch_rate()
    :flock => eggs.hatch_of_set()
  }
}

fn plain_groups(
  trays: [PlainTray],
  repairs: PlainRepairs,
  kind: Kind,
  own: Str,
  rival: Str,
) -> List<PlainGroup> {
  var groups = List<PlainGroup>()
  sources = if kind is :incubator { flock_names } else { machine_names }
  for name in sources.flat_map(it => spells_of(repairs, it)) {
    for month in ["2026-02", "2027-01", "2027-02", "2027-03"] {
      first = plain_rate(trays, kind, own, name, month)
      second = plain_rate(trays, kind, rival, name, month)
      groups.push(PlainGroup { name, month, first, second })
    }
  }

  groups
}

fn weight(group: PlainGroup) -> Int { min(group.first.whole, group.second.whole) }

fn check_figures(pair: Matchup, shared: [PlainGroup]) {
  expect (pair.comparison is none) == shared.is_empty()
  compared = pair.comparison else return
  eggs = shared.sum(it => weight(it))
  expect compared.matched_eggs == eggs
    and compared.shared_count == Set.of(shared.map(it => it.name.cut(' ').0)).size
  expect compared.first == shared.sum(it => weight(it) * it.first.per_million()) / eggs
  expect compared.second == shared.sum(it => weight(it) * it.second.per_million()) / eggs
}

// Why the two would have no comparison.
fn plain_obstacle(trays: [PlainTray], kind: Kind, pair: Matchup) -> Obstacle {
  unrepaired = trays.map(it => PlainTray { ..it, spell: "{it.machine} .." })
  groups = plain_groups(unrepaired, Map(), kind, "{pair.first.name} ..", "{pair.second.name} ..")
  if groups.any(it => weight(it) > 0) { return :repair }
  has_any_in_common =
    groups.any(a => a.first.whole > 0 and groups.any(b => b.name == a.name and b.second.whole > 0))
  if has_any_in_common { :different_months } else { :nothing_in_common }
}

fn plain_pairs(trays: [PlainTray], repairs: PlainRepairs, machines: [Text]) -> List<Text> {
  var pairs = List<Text>()
  for i, machine in machines {
    for own in spells_of(repairs, machine) {
      for rival in machines[i + 1..].flat_map(it => spells_of(repairs, it)) {
        is_shared = plain_groups(trays, repairs, :incubator, own, rival).any(it => weight(it) > 0)
        if is_shared or (is_latest(own) and is_latest(rival)) { pairs.push("{own} vs {rival}") }
      }
    }
  }

  pairs
}

fn check_pair(
  farm: Hatchery,
  period: Period,
  trays: [PlainTray],
  repairs: PlainRepairs,
  kind: Kind,
  pair: Matchup,
) {
  groups = plain_groups(trays, repairs, kind, label(pair.first), label(pair.second))
  shared = groups.filter(it => weight(it) > 0)
  left_out = groups.filter(it => weight(it) == 0 and it.first.whole + it.second.whole > 0)
  check_figures(pair, shared)
  expect pair.obstacle
    == if shared.is_empty() { some(plain_obstacle(trays, kind, pair)) } else { none }

  sent = farm.malee.send(Server.matchups.one(period, kind, pair.first.side(), pair.second.side()))
  expect sent.matchup == pair
  expect shared == sent.shared.map(it => {
    PlainGroup {
      name: label(it.group.source),
      month: "{it.group.month}",
      first: it.first,
      second: it.second,
    }
  })

  expect sent.left_out.map(it => "{label(it.source)} {it.month}")
    == left_out.map(it => "{it.name} {it.month}")
}

// How one side did in the list of pairs. `gaps` are those by which it's clearly behind.
data PlainRecord { compared_with: Int = 0, keeps_up_with: Int = 0, gaps: List<Int> = [] }

fn record_of(who: NamedSide, pairs: [Matchup]) -> PlainRecord {
  var record = PlainRecord {}
  for pair in pairs {
    compared = pair.comparison else continue
    if pair.first != who and pair.second != who { continue }
    record.compared_with += 1
    behind: Verdict = if pair.first == who { :first_behind } else { :second_behind }
    if compared.verdict == behind {
      record.gaps.push((compared.first - compared.second).abs())
    } else if compared.verdict != :too_early {
      record.keeps_up_with += 1
    }
  }

  record
}

// A finding has to tell the same story as the list of pairs.
fn check_finding(finding: Finding, pairs: [Matchup]) {
  latest = pairs.filter(it => is_latest(label(it.first)) and is_latest(label(it.second)))
  expect finding.pairs == latest.size
  expect finding.level_pairs == latest.count(it => it.comparison?.verdict == :level)
  expect Set.of(finding.suspects.map(it => it.who.id)).size == finding.suspects.size
  for who in pairs.flat_map(it => [it.first, it.second]) {
    is_behind = is_latest(label(who)) and not record_of(who, pairs).gaps.is_empty()
    expect finding.suspects.any(it => it.who == who and it.lag is not none) == is_behind
  }

  var ranks = List<(Int, Int)>()
  for suspect in finding.suspects {
    PlainRecord { compared_with, gaps, .. } = record_of(suspect.who, pairs)
    expect suspect.lag.map(it => (it.behind, it.compared_with, it.widest_gap))
      == gaps.max().map(widest => (Int(gaps.size), compared_with, widest))
    ranks.push((gaps.size, gaps.max() else 0))
  }

  expect ranks == ranks.sorted().reversed()
}

// So does the answer to "Did the repair work?".
fn check_report(report: SpellReport, pairs: [Matchup]) {
  record = record_of(report.spell, pairs)
  if report.spell.until is none
      and report.spell.since is some(on)
      and days_between("{on}", "2027-03-01") < 28 {
    expect report.standing is :waiting(day) and days_between("{on}", "{day}") == 28
  } else if record.gaps.max() is some(widest) {
    expect report.standing is :behind(lag) and lag.widest_gap == widest
  } else if record.keeps_up_with > 0 {
    expect report.standing == :keeping_up(record.keeps_up_with, record.compared_with)
  } else {
    expect report.standing is :too_early
  }
}

fn check_recoveries(sent: [Recovery], trays: [PlainTray], repairs: PlainRepairs, pairs: [Matchup]) {
  var expected = List<(Text?, Text)>()
  for machine in machine_names {
    var earlier = spells_of(repairs, machine)
    latest = earlier.pop() else never
    if trays.any(it => it.machine == machine and it.spell != latest) {
      expected.push((earlier.last_where(spell => trays.any(it => it.spell == spell)), latest))
    }
  }

  expect sent.map(it => (it.before.map(report => label(report.spell)), label(it.latest.spell)))
    == expected
  for recovery in sent {
    check_report(recovery.latest, pairs)
    if recovery.before is some(report) { check_report(report, pairs) }
  }
}

fn only_in(recent: Finding, longer: Finding) -> List<Suspect> {
  recent.suspects.filter(suspect => longer.suspects.all(it => it.who != suspect.who))
}

test "every result agrees with a plain list of the trays that should count" {
  (seed, period, has_repairs) = (each(0..8), each(Period.month, Period.all_time), each(false, true))
  play(() => {
    var farm = open_hatchery()
    farm.add(:incubator, "M10")
    repairs = if has_repairs { record_repairs(farm, seed) } else { PlainRepairs() }
    trays = hand_in_trays(farm, seed, period, repairs)
    flocks = flock_names.filter(name => trays.any(it => it.flock == name))
    machines = machine_names.filter(name => trays.any(it => it.machine == name))

    overview = farm.malee.send(Server.results.overview(period))
    expect overview.total == tally(trays)
    expect overview.incubators.map(it => it.name) == machines
    expect overview.rows.map(it => it.flock.name) == flocks
    for row in overview.rows {
      expect row.squares == machines.map(name => tally(in_square(trays, row.flock.name, name)))
      for name in machines { check_square(farm, period, trays, row.flock.name, name) }
    }

    pairs = farm.malee.send(Server.matchups.list(period, :incubator))
    expect pairs.map(it => "{label(it.first)} vs {label(it.second)}").sorted()
      == plain_pairs(trays, repairs, machines).sorted()
    flock_pairs = farm.malee.send(Server.matchups.list(period, :flock))
    for pair in pairs { check_pair(farm, period, trays, repairs, :incubator, pair) }
    for pair in flock_pairs { check_pair(farm, period, trays, repairs, :flock, pair) }
    check_finding(overview.about_incubators, pairs)
    check_finding(overview.about_flocks, flock_pairs)
    check_recoveries(overview.recoveries, trays, repairs, pairs)

    recent = farm.malee.send(Server.results.overview(:month))
    expect overview.warnings.incubators
      == only_in(recent.about_incubators, overview.about_incubators)
    expect overview.warnings.flocks == only_in(recent.about_flocks, overview.about_flocks)
  })
}
