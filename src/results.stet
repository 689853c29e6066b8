// What the managers' screens of results ask for.
import fields
import time
import server/backend { Now, User }
import ../share/calendar { Period }
import ../share/eggs { Tally }
import ./access
import ./findings { Finding, Suspect, are_the_suspects, suspects_in }
import ./grid { adds_up, total }
import ./recoveries { Recovery }
import ./register { Named }
import ./sheet { Tray }
import ./spells { RepairDates, sets_aside }
import ./state { State }
import ./study { Study }

// A flock has a square for each incubator. Incubators get no total to match a flock's, since that
// would compare them on flocks that they haven't shared.
pub data FlockRow { flock: Named, squares: List<Tally>, total: Tally }

pub FlockRow is fields.Fields

fn FlockRow.new(studied: Study, flock: Named) -> FlockRow {
  claim result.is_of(studied, flock)

  squares = studied.squares_of(flock.id)
  FlockRow { flock, squares, total: Tally.sum(squares) }
}

spec fn FlockRow.is_of(self, studied: Study, flock: Named) -> Bool {
  @flock == flock and studied.is_row(@squares, flock.id) and @total.is_sum_of(@squares)
}

// A new fault can hide among the good weeks before it. These are the ones that the last 30 days
// would name, and a longer period doesn't.
pub data Warnings { incubators: List<Suspect> = [], flocks: List<Suspect> = [] }

// `last_repairs` goes by the incubator's id.
pub data Overview {
  incubators: List<Named>,
  last_repairs: Map<Text, time.Date>,
  rows: List<FlockRow>,
  total: Tally,
  about_incubators: Finding,
  about_flocks: Finding,
  warnings: Warnings,
  recoveries: List<Recovery>,
}

spec fn Overview.has_grid_of(self, studied: Study) -> Bool {
  @incubators == studied.incubators
    and @rows.size == studied.flocks.size
    and every i, row in @rows { row.is_of(studied, studied.flocks[i]) }
    and @total.is_sum_of(@rows.map(row => row.total))
}

export query overview(user: User, db: State, now: Now, period: Period) -> Overview {
  claim succeeds == access.is_manager(user)
  claim if succeeds and Study(db, user, period, now) returns studied { result.has_grid_of(studied) }

  claim if succeeds and Study(db, user, period, now) returns studied {
    result.about_incubators.is_right(studied, :incubator)
      and result.about_flocks.is_right(studied, :flock)
  }

  claim if succeeds and period is :month { result.warnings == Warnings {} }
  claim if succeeds and period is not :month and Study(db, user, :month, now) returns recent {
    are_the_suspects(
      result.warnings.incubators,
      recent,
      :incubator,
      except: result.about_incubators.suspects,
    )
      and are_the_suspects(
        result.warnings.flocks,
        recent,
        :flock,
        except: result.about_flocks.suspects,
      )
  }

  studied = Study(db, user, period, now)
  (about_incubators, about_flocks) = (Finding(studied, :incubator), Finding(studied, :flock))
  var warnings = Warnings {}
  if period is not :month {
    recent = Study(db, user, :month, now)
    warnings.incubators = suspects_in(recent, :incubator, except: about_incubators.suspects)
    warnings.flocks = suspects_in(recent, :flock, except: about_flocks.suspects)
  }

  rows = studied.flocks.map(flock => FlockRow(studied, flock))
  Overview {
    incubators: studied.incubators,
    last_repairs: last_repairs(studied),
    rows,
    total: Tally.sum(rows.map(row => row.total)),
    about_incubators,
    about_flocks,
    warnings,
    recoveries: recoveries.all(studied, calendar.today(now)),
  }
}

fn last_repairs(studied: Study) -> Map<Text, time.Date> {
  var latest = Map<Text, time.Date>()
  for incubator in studied.incubators {
    if studied.repairs.of(incubator.id).max() is some(day) { latest[incubator.id] = day }
  }

  latest
}

// The trays that hatched on one day.
pub data Hatch { day: time.Date, tally: Tally, is_set_aside: Bool }

// `repairs` has those in the period, and any earlier one that sets one of these hatches aside.
pub data Square {
  flock: Named,
  incubator: Named,
  total: Tally,
  hatches: List<Hatch>,
  repairs: List<time.Date>,
}

export query square(
  user: User,
  db: State,
  now: Now,
  period: Period,
  flock_id: Text,
  incubator_id: Text,
) -> Square {
  claim if succeeds { access.is_manager(user) }
  claim if succeeds and access.accepted(db, user, period, now) returns sheets {
    adds_up(result.total, sheets.map(found => found.sheet.tray), flock_id, incubator_id)
  }

  trays = access.accepted(db, user, period, now).map(found => found.sheet.tray)
  by_day = tally_by_day(trays, flock_id, incubator_id)
  (days, all_repairs) = (period.dates(now), RepairDates(db))
  repairs = all_repairs.of(incubator_id)
  Square {
    flock: register.look_up(db, :flock, flock_id),
    incubator: register.look_up(db, :incubator, incubator_id),
    total: Tally.sum(by_day.values()),
    hatches: by_day.map((day, tally) => {
      Hatch { day, tally, is_set_aside: repairs.any(it => sets_aside(it, day)) }
    }),
    repairs: repairs.filter(it => {
      (days?.has(it) else true) or by_day.any((day, _) => sets_aside(it, day))
    }),
  }
}

fn tally_by_day(trays: [Tray], flock_id: Str, incubator_id: Str) -> Map<time.Date, Tally> {
  claim add_up_together(result.values(), trays, flock_id, incubator_id)

  var by_day = Map<time.Date, Tally>()
  for done, tray in trays {
    invariant add_up_together(by_day.values(), trays[..done], flock_id, incubator_id)

    if tray.flock_id != flock_id or tray.incubator_id != incubator_id { continue }
    edit tally = by_day.get_or_insert(tray.hatched_on, Tally {})
    tally = tally.plus(Tally.of(tray.counts))
  }

  by_day
}

spec fn add_up_together(days: [Tally], trays: [Tray], flock_id: Str, incubator_id: Str) -> Bool {
  days.sum(it => it.trays) == total(trays, flock_id, incubator_id, :trays)
    and days.sum(it => it.set) == total(trays, flock_id, incubator_id, :set)
    and days.sum(it => it.set) - days.sum(it => it.infertile)
      == total(trays, flock_id, incubator_id, :fertile)
    and days.sum(it => it.broken) == total(trays, flock_id, incubator_id, :broken)
    and days.sum(it => it.hatched) == total(trays, flock_id, incubator_id, :hatched)
}
