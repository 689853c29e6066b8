// A period's accepted sheets, added up. All the results are worked out from this.
import calls
import extra/text_order
import server/backend { User }
import ../share/calendar { Period }
import ../share/eggs { Tally }
import ./access
import ./comparison { Comparison, Group, Pairing }
import ./fairness
import ./grid { Grid, Named, adds_up }
import ./groups { Groups }
import ./register
import ./sheet { Tray }
import ./spells { RepairDates }
import ./state { Kind, State }

// `trays` is what it was made from, which claims about the results go back to.
pub type Study {
  grid: Grid,
  by_incubator: Groups,
  by_flock: Groups,
  pub readonly flocks: List<Named>,
  pub readonly incubators: List<Named>,
  pub readonly repairs: RepairDates,
  pub readonly trays: ProofOnly<List<Tray>>,
}
  claim @grid.is_of(@trays)
  claim @by_incubator.is_of(@trays, :incubator) and @by_flock.is_of(@trays, :flock)
  // It lists just the flocks and incubators that had a tray in the period.
  claim lists_once(@flocks, @trays.map(tray => tray.flock_id))
  claim lists_once(@incubators, @trays.map(tray => tray.incubator_id))

spec fn lists_once(listed: [Named], ids: [Text]) -> Bool {
  listed.all_distinct(it => it.id) and every it in listed { ids.has(it.id) } and every id in ids {
    any it in listed { it.id == id }
  }
}

pub fn Study.new(db: State, user: User, period: Period, now: Moment) -> Study {
  claim succeeds == access.is_manager(user)
  claim if succeeds and access.accepted(db, user, period, now) returns sheets {
    result.trays == sheets.map(found => found.sheet.tray)
  }

  claim if succeeds { result.repairs.are_in_force(db) }

  trays = access.accepted(db, user, period, now).map(found => found.sheet.tray)
  Study {
    grid: Grid.of(trays),
    by_incubator: Groups.of(trays, :incubator),
    by_flock: Groups.of(trays, :flock),
    flocks: by_name(db, trays.map(tray => tray.flock_id)),
    incubators: by_name(db, trays.map(tray => tray.incubator_id)),
    repairs: RepairDates(db),
    trays: proof_only(trays),
  }
}

pub fn Study.members(self, kind: Kind) -> [Named] {
  claim if kind is :flock { lists_once(result, @trays.map(tray => tray.flock_id)) }
  claim if kind is :incubator { lists_once(result, @trays.map(tray => tray.incubator_id)) }

  if kind is :flock { @flocks } else { @incubators }
}

// A flock's row of the grid.
pub fn Study.squares_of(self, flock: Named) -> List<Tally> {
  claim @is_row(result, flock)

  @incubators.map(incubator => @grid.at(flock.id, incubator.id))
}

pub spec fn Study.is_row(self, squares: [Tally], flock: Named) -> Bool {
  squares.size == @incubators.size
    and every i, square in squares { adds_up(square, @trays, flock.id, @incubators[i].id) }
}

fn Study.groups(self, kind: Kind) -> read Groups {
  if kind is :flock { @by_flock } else { @by_incubator }
}

pub fn Study.pairings(self, kind: Kind, first_id: Str, second_id: Str) -> List<Pairing> {
  claim fairness.are_lined_up(result, @trays, kind, first_id, second_id)

  @groups(kind).pairings(first_id, second_id)
}

// The groups that only one of the two has had.
pub fn Study.left_out(self, kind: Kind, first_id: Str, second_id: Str) -> List<Group> {
  @groups(kind).only_in(first_id, second_id) + @groups(kind).only_in(second_id, first_id)
}

// Whether two incubators have both had a flock in the period, or two flocks an incubator.
pub fn Study.have_any_in_common(self, kind: Kind, first_id: Str, second_id: Str) -> Bool {
  claim result == fairness.share_a_flock(@trays, kind, first_id, second_id)

  match kind {
    :incubator => @flocks.any(it => {
      @grid.at(it.id, first_id).hatch_rate().whole > 0
        and @grid.at(it.id, second_id).hatch_rate().whole > 0
    })
    :flock => @incubators.any(it => {
      @grid.at(first_id, it.id).set > 0 and @grid.at(second_id, it.id).set > 0
    })
  }
}

pub fn Study.compare(self, kind: Kind, first_id: Str, second_id: Str) -> Comparison? {
  claim fairness.is_fair(result, @trays, kind, first_id, second_id)
  claim fairness.is_exact(result, self, kind, first_id, second_id)

  pairings = @pairings(kind, first_id, second_id)
  proof fairness.sums_agree(pairings, self, kind, first_id, second_id)
  comparison.compare(pairings)
}

// Looks up an id that came from an address.
pub fn named(db: State, kind: Kind, id: Str) -> Named {
  if db.register.get(id)?.kind != kind { fail calls.not_found() }
  Named { id, name: register.name_of(db, id) }
}

fn by_name(db: State, ids: [Text]) -> List<Named> {
  claim lists_once(result, ids)

  var all = Set.of(ids).into_list().map(id => Named { id, name: register.name_of(db, id) })
  all.sort_by(it => text_order.sort_key(it.name))
  all
}
