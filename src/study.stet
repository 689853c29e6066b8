// A period's accepted sheets, added up. All the results are worked out from this.
import extra/text_order
import server/backend { User }
import ../share/calendar { Period }
import ./access
import ./grid { Grid, Named }
import ./register
import ./state { State }

// It lists only the flocks and incubators that had a tray in the period.
pub data Study { grid: Grid, flocks: List<Named>, incubators: List<Named> }

pub fn Study.new(db: State, user: User, period: Period, now: Moment) -> Study {
  trays = access.accepted(db, user, since: period.first_day(now)).map(found => found.sheet.tray)
  Study {
    grid: Grid.of(trays),
    flocks: by_name(db, trays.map(tray => tray.flock_id)),
    incubators: by_name(db, trays.map(tray => tray.incubator_id)),
  }
}

fn by_name(db: State, ids: [Text]) -> List<Named> {
  var all = List<Named>()
  for id in Set.of(ids) { all.push(Named { id, name: register.name_of(db, id) }) }
  text_order.sort_by(edit all, it => it.name)
  all
}
