// A period's accepted sheets, added up. All the results are worked out from this.
import calls
import extra/text_order
import server/backend { User }
import ../share/calendar { Period }
import ../share/eggs { Tally }
import ./access
import ./comparison { Comparison, Group, Pairing }
import ./fairness
import ./grid { Grid, adds_up }
import ./groups { Groups }
import ./register { Named }
import ./sheet { Tray }
import ./spells { NamedSide, PlacedTray, RepairDates, Side }
import ./state { Kind, State }

// `trays` is what it was made from, and `placed` has the same trays with their spells. Claims about
// the results go back to those.
pub type Study {
  grid: Grid,
  by_incubator: Groups,
  by_flock: Groups,
  unrepaired_by_incubator: Groups,
  unrepaired_by_flock: Groups,
  flock_sides: List<NamedSide>,
  spells: List<NamedSide>,
  with_earlier_trays: Set<Text>,
  pub readonly flocks: List<Named>,
  pub readonly incubators: List<Named>,
  pub readonly repairs: RepairDates,
  pub readonly trays: ProofOnly<List<Tray>>,
  pub readonly placed: ProofOnly<List<PlacedTray>>,
}
  claim @grid.is_of(@trays)
  claim @placed.size == @trays.size
    and every i, tray in @trays { @placed[i].is_place_of(tray, @repairs.of(tray.incubator_id)) }
  claim @by_incubator.is_of(@placed, :incubator) and @by_flock.is_of(@placed, :flock)
  claim @unrepaired_by_incubator.is_of(fairness.without_repairs(@trays), :incubator)
  claim @unrepaired_by_flock.is_of(fairness.without_repairs(@trays), :flock)
  // It lists just the flocks and incubators that had a tray in the period.
  claim lists_once(@flocks, @trays.map(tray => tray.flock_id))
  claim lists_once(@incubators, @trays.map(tray => tray.incubator_id))
  claim lists_sides(@flock_sides, @placed, :flock) and lists_sides(@spells, @placed, :incubator)

spec fn lists_once(listed: [Named], ids: [Text]) -> Bool {
  listed.all_distinct(it => it.id) and every it in listed { ids.has(it.id) } and every id in ids {
    any it in listed { it.id == id }
  }
}

// These are the flocks that have a tray. For incubators, they're the spells that have one, and the
// latest spell of each machine that has one anywhere.
spec fn lists_sides(listed: [NamedSide], trays: [PlacedTray], kind: Kind) -> Bool {
  listed.all_distinct(it => it.side()) and every side: Side {
    (any it in listed { it.side() == side })
      == any placed in trays { brings_in(placed, side, kind) }
  }
}

spec fn brings_in(placed: PlacedTray, side: Side, kind: Kind) -> Bool {
  if kind is :flock {
    return side.id == placed.tray.flock_id and side.until is none
  }

  side.id == placed.tray.incubator_id
    and (side.until is none or (side.until == placed.until and not placed.is_set_aside))
}

pub fn Study.new(db: State, user: User, period: Period, now: Moment) -> Study {
  claim succeeds == access.is_manager(user)
  claim if succeeds and access.accepted(db, user, period, now) returns sheets {
    result.trays == sheets.map(found => found.sheet.tray)
  }

  claim if succeeds { result.repairs.are_in_force(db) }

  trays = access.accepted(db, user, period, now).map(found => found.sheet.tray)
  repairs = RepairDates(db)
  placed = trays.map(tray => repairs.place(tray))
  unrepaired = trays.map(tray => PlacedTray { tray })
  earlier = placed.filter(it => it.is_set_aside or it.until is not none)
  Study {
    grid: Grid.of(trays),
    by_incubator: Groups.of(placed, :incubator),
    by_flock: Groups.of(placed, :flock),
    unrepaired_by_incubator: Groups.of(unrepaired, :incubator),
    unrepaired_by_flock: Groups.of(unrepaired, :flock),
    flock_sides: sides_of(db, repairs, placed, :flock),
    spells: sides_of(db, repairs, placed, :incubator),
    with_earlier_trays: Set.of(earlier.map(it => it.tray.incubator_id)),
    flocks: by_name(db, trays.map(tray => tray.flock_id)),
    incubators: by_name(db, trays.map(tray => tray.incubator_id)),
    repairs,
    trays: proof_only(trays),
    placed: proof_only(placed),
  }
}

// They go by name, and then from the oldest spell on.
pub fn Study.sides(self, kind: Kind) -> [NamedSide] {
  claim lists_sides(result, @placed, kind)

  if kind is :flock { @flock_sides } else { @spells }
}

pub fn Study.has_tray_outside_latest_spell(self, incubator_id: Str) -> Bool {
  @with_earlier_trays.has(incubator_id)
}

// A flock's row of the grid.
pub fn Study.squares_of(self, flock_id: Str) -> List<Tally> {
  claim @is_row(result, flock_id)

  @incubators.map(incubator => @grid.at(flock_id, incubator.id))
}

pub spec fn Study.is_row(self, squares: [Tally], flock_id: Str) -> Bool {
  squares.size == @incubators.size
    and every i, square in squares { adds_up(square, @trays, flock_id, @incubators[i].id) }
}

fn Study.groups(self, kind: Kind) -> read Groups {
  if kind is :flock { @by_flock } else { @by_incubator }
}

pub fn Study.pairings(self, kind: Kind, first: Side, second: Side) -> List<Pairing> {
  claim fairness.are_lined_up(result, @placed, kind, first, second)

  @groups(kind).pairings(first, second)
}

// The groups that only one of the two has had.
pub fn Study.left_out(self, kind: Kind, first: Side, second: Side) -> List<Group> {
  @groups(kind).only_in(first, second) + @groups(kind).only_in(second, first)
}

// Whether two incubators, or two flocks, would have had a comparison without any repairs.
pub fn Study.would_compare(self, kind: Kind, first_id: Str, second_id: Str) -> Bool {
  claim result == fairness.would_share_a_group(@trays, kind, first_id, second_id)

  unrepaired = if kind is :flock { @unrepaired_by_flock } else { @unrepaired_by_incubator }
  unrepaired.pairings(Side { id: first_id }, Side { id: second_id }).any(it => it.weight() > 0)
}

// Whether two incubators have both had a flock in the period, or two flocks an incubator.
pub fn Study.have_any_in_common(self, kind: Kind, first_id: Str, second_id: Str) -> Bool {
  claim result == fairness.share_a_flock(@trays, kind, first_id, second_id)

  match kind {
    :incubator => @flocks.any(it => {
      @grid.at(it.id, first_id).hatch_rate().whole > 0
        and @grid.at(it.id, second_id).hatch_rate().whole > 0
    })
    :flock => @incubators.any(it => {
      @grid.at(first_id, it.id).set > 0 and @grid.at(second_id, it.id).set > 0
    })
  }
}

pub fn Study.compare(self, kind: Kind, first: Side, second: Side) -> Comparison? {
  claim fairness.is_fair(result, @placed, kind, first, second)
  claim fairness.is_exact(result, self, kind, first, second)

  pairings = @pairings(kind, first, second)
  proof fairness.sums_agree(pairings, self, kind, first, second)
  comparison.compare(pairings)
}

// With no repair in force, every tray is compared, and each machine is compared as a whole.
pub proof fn without_repairs_nothing_is_cut(studied: Study, db: State, kind: Kind) {
  require studied.repairs.are_in_force(db)
  require every id: Text {
    if db.repairs.row(id) is some(saved) { saved.cancelled is not none }
  }

  claim studied.placed == fairness.without_repairs(studied.trays)
  claim every side in studied.sides(kind) { side.until is none }

  prove every it in studied.placed { it.until is none }
  prove every it in studied.sides(kind) {
    any placed in studied.placed { brings_in(placed, it.side(), kind) }
  }
}

pub proof fn has_the_same_spells(studied: Study, changed: Study) {
  require studied.placed.size == changed.placed.size and every i, it in studied.placed {
    changed.placed[i].spell() == it.spell() and changed.placed[i].is_set_aside == it.is_set_aside
  }

  claim every it in studied.sides(:incubator) {
    any other in changed.sides(:incubator) { other.side() == it.side() }
  }

  prove every it in studied.spells {
    any placed in studied.placed { brings_in(placed, it.side(), :incubator) }
  }
}

pub fn named_side(db: State, repairs: RepairDates, kind: Kind, side: Side) -> NamedSide {
  claim if succeeds { result.side() == side }

  if side.until is some(day) and not repairs.of(side.id).has(day) { fail calls.not_found() }
  repairs.label(register.look_up(db, kind, side.id), side.until)
}

fn sides_of(db: State, repairs: RepairDates, trays: [PlacedTray], kind: Kind) -> List<NamedSide> {
  claim lists_sides(result, trays, kind)

  sides = match kind {
    :flock => trays.map(it => Side { id: it.tray.flock_id })
    :incubator => trays.map(it => Side { id: it.tray.incubator_id })
      + trays.filter(it => not it.is_set_aside).map(it => it.spell())
  }

  var all = Set.of(sides).into_list().map(it => {
    repairs.label(Named { id: it.id, name: register.name_of(db, it.id) }, it.until)
  })

  all.sort_by(it => (text_order.sort_key(it.name), spells.order(it.until)))
  all
}

fn by_name(db: State, ids: [Text]) -> List<Named> {
  claim lists_once(result, ids)

  var all = Set.of(ids).into_list().map(id => Named { id, name: register.name_of(db, id) })
  all.sort_by(it => text_order.sort_key(it.name))
  all
}
