// A period's accepted sheets, added up. All the results are worked out from this.
import calls
import extra/text_order
import server/backend { User }
import ../share/calendar { Period }
import ../share/eggs { Tally }
import ./access
import ./comparison { Pairing }
import ./grid { Grid, Named }
import ./register
import ./state { Kind, State }

// It lists only the flocks and incubators that had a tray in the period.
pub data Study { grid: Grid, flocks: List<Named>, incubators: List<Named> }

pub fn Study.new(db: State, user: User, period: Period, now: Moment) -> Study {
  trays = access.accepted(db, user, period, now).map(found => found.sheet.tray)
  Study {
    grid: Grid.of(trays),
    flocks: by_name(db, trays.map(tray => tray.flock_id)),
    incubators: by_name(db, trays.map(tray => tray.incubator_id)),
  }
}

pub fn Study.members(self, kind: Kind) -> [Named] {
  if kind is :flock { @flocks } else { @incubators }
}

// A flock's row of the grid.
pub fn Study.squares_of(self, flock: Named) -> List<Tally> {
  @incubators.map(incubator => @grid.at(flock.id, incubator.id))
}

pub fn Study.pairings(self, kind: Kind, first_id: Str, second_id: Str) -> List<Pairing> {
  match kind {
    :incubator => @grid.pair_incubators(first_id, second_id, @flocks)
    :flock => @grid.pair_flocks(first_id, second_id, @incubators)
  }
}

// Looks up an id that came from an address.
pub fn named(db: State, kind: Kind, id: Str) -> Named {
  if db.register.get(id)?.kind != kind { fail calls.not_found() }
  Named { id, name: register.name_of(db, id) }
}

fn by_name(db: State, ids: [Text]) -> List<Named> {
  var all = List<Named>()
  for id in Set.of(ids) { all.push(Named { id, name: register.name_of(db, id) }) }
  text_order.sort_by(edit all, it => it.name)
  all
}
