// Says which flocks or incubators the poor hatches follow.
import time
import ../share/eggs { Rate, Tally }
import ./comparison { least_eggs_to_blame }
import ./fairness
import ./grid { total }
import ./sheet { Tray }
import ./spells { NamedSide, Side }
import ./state { Kind }
import ./study { Study }

// It's clearly behind some of those that it can be compared with, and furthest behind `leader`.
pub data Lag { behind: Int, compared_with: Int, leader: NamedSide, widest_gap: Int }

pub data Suspect { who: NamedSide, lag: Lag?, poor_fertility: Rate? }

// The worst suspect comes first. An incubator is here only as its latest spell, and so it's only
// those spells' pairs that are counted.
pub data Finding { suspects: List<Suspect>, pairs: Int, level_pairs: Int }

// It names those that are clearly behind another or poorly fertile, and no others. Its counts of
// pairs are equal only if all are level, which the page needs before it says so.
pub spec fn Finding.is_right(self, studied: Study, kind: Kind) -> Bool {
  are_the_suspects(@suspects, studied, kind, except: [])
    and (@level_pairs == @pairs) == are_all_level(studied, kind)
}

// These are all that the study gives a reason to name, apart from the exceptions, and none comes
// after one that it's worse than.
pub spec fn are_the_suspects(
  suspects: [Suspect],
  studied: Study,
  kind: Kind,
  except: [Suspect],
) -> Bool {
  sides = studied.sides(kind)
  every suspect in suspects {
    sides.has(suspect.who)
      and may_name(suspect.who, except)
      and suspect.is_right(studied, kind)
      and (suspect.lag is not none or suspect.poor_fertility is not none)
  }
    and every who in sides {
      if may_name(who, except) and (lags(studied, kind, who) or is_infertile(studied, kind, who)) {
        any it in suspects { it.who == who }
      }
    }
    and every later in 0..suspects.size {
      every earlier in 0..later { not suspects[later].is_worse_than(suspects[earlier]) }
    }
}

spec fn Suspect.is_worse_than(self, other: Suspect) -> Bool {
  match (@lag, other.lag) {
    (some(own), some(others)) => own.behind > others.behind
      or (own.behind == others.behind and own.widest_gap > others.widest_gap)
    (some(_), none) => true
    (none, some(_)) => false
    (none, none) => @poor_fertility is some(own)
      and other.poor_fertility is some(others)
      and own.per_million() < others.per_million()
  }
}

spec fn may_name(who: NamedSide, except: [Suspect]) -> Bool {
  who.until is none and every it in except { it.who.id != who.id }
}

spec fn Suspect.is_right(self, studied: Study, kind: Kind) -> Bool {
  (@lag is not none) == lags(studied, kind, @who)
    and (@poor_fertility is not none) == is_infertile(studied, kind, @who)
    and if @lag is some(lag) { lag.is_deserved(studied, kind, @who) }
}

// It really did worse than the leader, in a group that they both had.
spec fn Lag.is_deserved(self, studied: Study, kind: Kind, who: NamedSide) -> Bool {
  @leader.id != who.id
    and fairness.ever_did_worse(studied.placed, kind, who.side(), @leader.side())
    and fairness.is_clearly_behind(studied, kind, who.side(), @leader.side())
    and @widest_gap == fairness.shortfall(studied, kind, who.side(), @leader.side())
}

spec fn lags(studied: Study, kind: Kind, who: NamedSide) -> Bool {
  any rival in studied.sides(kind) {
    rival.id != who.id and fairness.is_clearly_behind(studied, kind, who.side(), rival.side())
  }
}

// It's a flock that's under 75% fertile, on at least 50 eggs. An incubator never is.
spec fn is_infertile(studied: Study, kind: Kind, who: NamedSide) -> Bool {
  set = studied.incubators.map(it => total(studied.trays, who.id, it.id, :set)).sum()
  fertile = studied.incubators.map(it => total(studied.trays, who.id, it.id, :fertile)).sum()
  kind is :flock and set >= 50 and 4 * fertile < 3 * set
}

spec fn are_all_level(studied: Study, kind: Kind) -> Bool {
  every who in studied.sides(kind) {
    every rival in studied.sides(kind) {
      if who.id != rival.id and who.until is none and rival.until is none {
        fairness.is_level(studied, kind, who.side(), rival.side())
      }
    }
  }
}

pub fn Finding.new(found: Study, kind: Kind) -> Finding {
  claim result.is_right(found, kind)

  are_level = which_are_level(found, kind)
  Finding {
    suspects: suspects_in(found, kind, except: []),
    pairs: are_level.size,
    level_pairs: are_level.count(it => it),
  }
}

pub fn suspects_in(found: Study, kind: Kind, except: [Suspect]) -> List<Suspect> {
  claim are_the_suspects(result, found, kind, except)

  candidates =
    found.sides(kind).filter(who => who.is_current() and except.all(it => it.who.id != who.id))
  var suspects = candidates.map(who => Suspect(found, kind, who))
  suspects.retain(it => it.lag is not none or it.poor_fertility is not none)

  // Ties stay in the order of their names.
  suspects.sort_by(it => match it.lag {
    some(lag) => (0, -lag.behind, -lag.widest_gap)
    none => (1, it.poor_fertility?.per_million() else 0, 0)
  })

  suspects
}

// Has an answer for every two flocks, or latest spells.
fn which_are_level(found: Study, kind: Kind) -> List<Bool> {
  claim result.all(it => it) == are_all_level(found, kind)

  sides = found.sides(kind)
  sides.flat_map(who => sides.filter_map(rival => is_level_pair(found, kind, who, rival)))
}

// Returns none if they aren't such a pair. Each pair counts in just one of its two orders.
fn is_level_pair(found: Study, kind: Kind, who: NamedSide, rival: NamedSide) -> Bool? {
  claim (result is not none) == (who.id < rival.id and who.until is none and rival.until is none)
  claim if result is some(is_level) {
    is_level == fairness.is_level(found, kind, who.side(), rival.side())
      and is_level == fairness.is_level(found, kind, rival.side(), who.side())
  }

  if who.id >= rival.id or not who.is_current() or not rival.is_current() { return none }
  found.compare(kind, who.side(), rival.side())?.verdict == :level
}

fn Suspect.new(found: Study, kind: Kind, who: NamedSide) -> Suspect {
  claim result.who == who and result.is_right(found, kind)

  Suspect {
    who,
    lag: lag_of(found, kind, who),
    poor_fertility: if kind is :flock { poor_fertility(found, who) } else { none },
  }
}

const least_fertile_percent = 75

// No incubator affects fertility, so a flock can be blamed for that without a comparison.
fn poor_fertility(found: Study, flock: NamedSide) -> Rate? {
  claim (result is not none) == is_infertile(found, :flock, flock)

  squares = found.squares_of(flock.id)
  prove squares.map(it => Int(it.set))
    == found.incubators.map(it => total(found.trays, flock.id, it.id, :set))
  prove squares.map(it => it.set - it.infertile)
    == found.incubators.map(it => total(found.trays, flock.id, it.id, :fertile))
  prove squares.sum(it => it.set - it.infertile)
    == squares.sum(it => it.set) - squares.sum(it => it.infertile)
  fertile = Tally.sum(squares).fertility()
  is_poor = fertile.part * 100 < least_fertile_percent * fertile.whole
  if is_poor and fertile.whole >= least_eggs_to_blame { fertile } else { none }
}

// This makes its own comparisons, since picking them out of all the pairs would take far longer.
pub fn lag_of(found: Study, kind: Kind, who: NamedSide) -> Lag? {
  claim (result is not none) == lags(found, kind, who)
  claim if result is some(lag) { lag.is_deserved(found, kind, who) }

  rivals = found.sides(kind).filter_map(other => rival_of(found, kind, who, other))
  leaders = rivals.filter(rival => rival.is_clearly_ahead)
  widest = try leaders.max_by(rival => rival.lead)
  Lag {
    behind: leaders.size,
    compared_with: rivals.size,
    leader: widest.who,
    widest_gap: widest.lead,
  }
}

data Rival { who: NamedSide, lead: Int, is_clearly_ahead: Bool }

// Returns none if the two can't be compared.
fn rival_of(found: Study, kind: Kind, who: NamedSide, other: NamedSide) -> Rival? {
  claim (result?.is_clearly_ahead == true)
    == (other.id != who.id and fairness.is_clearly_behind(found, kind, who.side(), other.side()))
  claim if result is some(rival) {
    rival.who == other
      and other.id != who.id
      and rival.lead == fairness.shortfall(found, kind, who.side(), other.side())
      and if rival.is_clearly_ahead {
        fairness.ever_did_worse(found.placed, kind, who.side(), other.side())
      }
  }

  if other.id == who.id { return none }
  compared = try found.compare(kind, who.side(), other.side())
  Rival {
    who: other,
    lead: compared.second - compared.first,
    is_clearly_ahead: compared.verdict is :first_behind,
  }
}

// Whatever became of the eggs that a machine was given before a repair, it's named or not just the
// same.
pub proof fn a_repaired_fault_is_never_blamed(
  studied: Study,
  changed: Study,
  who: NamedSide,
  repaired_on: time.Date,
) {
  require who.until is none and studied.repairs.of(who.id).has(repaired_on)
  require identical(studied.repairs, changed.repairs) and studied.trays.size == changed.trays.size
  require every i, tray in studied.trays { may_become(tray, changed.trays[i], who.id, repaired_on) }

  claim lags(studied, :incubator, who) == lags(changed, :incubator, who)

  prove every i, it in studied.placed {
    changed.placed[i].spell() == it.spell() and changed.placed[i].is_set_aside == it.is_set_aside
  }

  prove fairness.differ_only_outside(studied.placed, changed.placed, who.side())
  prove every rival: Side {
    if rival.id != who.id {
      fairness.is_clearly_behind(studied, :incubator, who.side(), rival)
        == fairness.is_clearly_behind(changed, :incubator, who.side(), rival)
    }
  } by {
    if rival.id != who.id {
      fairness.only_own_trays_count(studied, changed, who.side(), rival)
    }
  }

  study.has_the_same_spells(studied, changed)
  study.has_the_same_spells(changed, studied)
}

// Only the counts may differ, and only if it was set in this machine before that day.
spec fn may_become(tray: Tray, changed: Tray, incubator_id: Str, day: time.Date) -> Bool {
  set_on = tray.hatched_on.day_number() - 28
  if tray.incubator_id == incubator_id and set_on < day.day_number() {
    changed == Tray { ..tray, counts: changed.counts }
  } else {
    changed == tray
  }
}
