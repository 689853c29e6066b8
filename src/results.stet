// What the managers' screens of results ask for.
import fields
import server/backend { Now, User }
import ../share/calendar { Period }
import ../share/eggs { Tally }
import ./findings { Finding }
import ./grid { Named }
import ./state { State }
import ./study { Study }

// A flock has a square for each incubator. Incubators get no total to match a flock's, since that
// would compare them on flocks that they haven't shared.
pub data FlockRow { flock: Named, squares: List<Tally>, total: Tally }

pub FlockRow is fields.Fields

pub data Overview {
  incubators: List<Named>,
  rows: List<FlockRow>,
  total: Tally,
  about_incubators: Finding,
  about_flocks: Finding,
}

export query overview(user: User, db: State, now: Now, period: Period) -> Overview {
  found = Study(db, user, period, now)
  rows = found.flocks.map(flock => {
    squares = found.squares_of(flock)
    FlockRow { flock, squares, total: Tally.sum(squares) }
  })

  Overview {
    incubators: found.incubators,
    rows,
    total: Tally.sum(rows.map(row => row.total)),
    about_incubators: Finding(found, :incubator),
    about_flocks: Finding(found, :flock),
  }
}
