// What the managers' screens of results ask for.
import fields
import time
import server/backend { Now, User }
import ../share/calendar { Period }
import ../share/eggs { Tally }
import ./access
import ./findings { Finding }
import ./grid { Named }
import ./state { State }
import ./study { Study }

// A flock has a square for each incubator. Incubators get no total to match a flock's, since that
// would compare them on flocks that they haven't shared.
pub data FlockRow { flock: Named, squares: List<Tally>, total: Tally }

pub FlockRow is fields.Fields

pub data Overview {
  incubators: List<Named>,
  rows: List<FlockRow>,
  total: Tally,
  about_incubators: Finding,
  about_flocks: Finding,
}

export query overview(user: User, db: State, now: Now, period: Period) -> Overview {
  found = Study(db, user, period, now)
  rows = found.flocks.map(flock => {
    squares = found.squares_of(flock)
    FlockRow { flock, squares, total: Tally.sum(squares) }
  })

  Overview {
    incubators: found.incubators,
    rows,
    total: Tally.sum(rows.map(row => row.total)),
    about_incubators: Finding(found, :incubator),
    about_flocks: Finding(found, :flock),
  }
}

// The trays that hatched on one day.
pub data Hatch { day: time.Date, tally: Tally }

pub data Square { flock: Named, incubator: Named, total: Tally, hatches: List<Hatch> }

export query square(
  user: User,
  db: State,
  now: Now,
  period: Period,
  flock_id: Text,
  incubator_id: Text,
) -> Square {
  var by_day = Map<time.Date, Tally>()
  for found in access.accepted(db, user, period, now) {
    tray = found.sheet.tray
    if tray.flock_id != flock_id or tray.incubator_id != incubator_id { continue }
    edit tally = by_day.get_or_insert(tray.hatched_on, Tally {})
    tally = tally.plus(Tally.of(tray.counts))
  }

  Square {
    flock: study.named(db, :flock, flock_id),
    incubator: study.named(db, :incubator, incubator_id),
    total: Tally.sum(by_day.values()),
    hatches: by_day.map((day, tally) => Hatch { day, tally }),
  }
}
