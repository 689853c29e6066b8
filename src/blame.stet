// Which flocks and incubators deserve to be named, in the terms of fairness.stet. Only claims use
// this. It's a part of findings.stet, so that it can give that file's types methods.
part of findings

// It names those that are clearly behind another or poorly fertile, and no others. Its counts of
// pairs are equal only if all are level, which the page needs before it says so.
pub spec fn Finding.is_right(self, studied: Study, kind: Kind) -> Bool {
  are_the_suspects(@suspects, studied, kind, except: [])
    and (@level_pairs == @pairs) == are_all_level(studied, kind)
}

// These are all that the study gives a reason to name, apart from the exceptions, and none comes
// after one that it's worse than.
pub spec fn are_the_suspects(
  suspects: [Suspect],
  studied: Study,
  kind: Kind,
  except: [Suspect],
) -> Bool {
  sides = studied.sides(kind)
  every suspect in suspects {
    sides.has(suspect.who)
      and may_name(suspect.who, except)
      and suspect.is_right(studied, kind)
      and (suspect.lag is not none or suspect.poor_fertility is not none)
  }
    and every who in sides {
      if may_name(who, except) and (lags(studied, kind, who) or is_infertile(studied, kind, who)) {
        any it in suspects { it.who == who }
      }
    }
    and every later in 0..suspects.size {
      every earlier in 0..later { not suspects[later].is_worse_than(suspects[earlier]) }
    }
}

spec fn Suspect.is_worse_than(self, other: Suspect) -> Bool {
  match (@lag, other.lag) {
    (some(own), some(others)) => own.behind > others.behind
      or (own.behind == others.behind and own.widest_gap > others.widest_gap)
    (some(_), none) => true
    (none, some(_)) => false
    (none, none) => @poor_fertility is some(own)
      and other.poor_fertility is some(others)
      and own.per_million() < others.per_million()
  }
}

spec fn may_name(who: NamedSide, except: [Suspect]) -> Bool {
  who.until is none and every it in except { it.who.id != who.id }
}

spec fn Suspect.is_right(self, studied: Study, kind: Kind) -> Bool {
  (@lag is not none) == lags(studied, kind, @who)
    and (@poor_fertility is not none) == is_infertile(studied, kind, @who)
    and if @lag is some(lag) { lag.is_deserved(studied, kind, @who) }
}

// It really did worse than the leader, in a group that they both had.
spec fn Lag.is_deserved(self, studied: Study, kind: Kind, who: NamedSide) -> Bool {
  @leader.id != who.id
    and fairness.ever_did_worse(studied.placed, kind, who.side(), @leader.side())
    and fairness.is_clearly_behind(studied, kind, who.side(), @leader.side())
    and @widest_gap == fairness.shortfall(studied, kind, who.side(), @leader.side())
}

spec fn lags(studied: Study, kind: Kind, who: NamedSide) -> Bool {
  any rival in studied.sides(kind) {
    rival.id != who.id and fairness.is_clearly_behind(studied, kind, who.side(), rival.side())
  }
}

// It's a flock that's under 75% fertile, on at least 50 eggs. An incubator never is.
spec fn is_infertile(studied: Study, kind: Kind, who: NamedSide) -> Bool {
  set = studied.incubators.map(it => total(studied.trays, who.id, it.id, :set)).sum()
  fertile = studied.incubators.map(it => total(studied.trays, who.id, it.id, :fertile)).sum()
  kind is :flock and set >= 50 and 4 * fertile < 3 * set
}

spec fn are_all_level(studied: Study, kind: Kind) -> Bool {
  every who in studied.sides(kind) {
    every rival in studied.sides(kind) {
      if who.id != rival.id and who.until is none and rival.until is none {
        fairness.is_level(studied, kind, who.side(), rival.side())
      }
    }
  }
}

// Whatever became of the eggs that a machine was given before a repair, it's named or not just the
// same.
pub proof fn a_repaired_fault_is_never_blamed(
  studied: Study,
  changed: Study,
  who: NamedSide,
  repaired_on: time.Date,
) {
  require who.until is none and studied.repairs.of(who.id).has(repaired_on)
  require identical(studied.repairs, changed.repairs) and studied.trays.size == changed.trays.size
  require every i, tray in studied.trays { may_become(tray, changed.trays[i], who.id, repaired_on) }

  claim lags(studied, :incubator, who) == lags(changed, :incubator, who)

  prove every i, it in studied.placed {
    changed.placed[i].spell() == it.spell() and changed.placed[i].is_set_aside == it.is_set_aside
  }

  prove fairness.differ_only_outside(studied.placed, changed.placed, who.side())
  prove every rival: Side {
    if rival.id != who.id {
      fairness.is_clearly_behind(studied, :incubator, who.side(), rival)
        == fairness.is_clearly_behind(changed, :incubator, who.side(), rival)
    }
  } by {
    if rival.id != who.id {
      fairness.only_own_trays_count(studied, changed, who.side(), rival)
    }
  }

  study.has_the_same_spells(studied, changed)
  study.has_the_same_spells(changed, studied)
}

// Only the counts may differ, and only if it was set in this machine before that day.
spec fn may_become(tray: Tray, changed: Tray, incubator_id: Str, day: time.Date) -> Bool {
  set_on = tray.hatched_on.day_number() - 28
  if tray.incubator_id == incubator_id and set_on < day.day_number() {
    changed == Tray { ..tray, counts: changed.counts }
  } else {
    changed == tray
  }
}
