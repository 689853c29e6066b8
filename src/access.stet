// Who may see a sheet, and do what with it. Queries and mutations get their sheets from here.
import calls
import time
import server/backend { User }
import server/private_rows
import ../share/calendar { Period }
import ./roles { Role }
import ./sheet { Sheet, Status }
import ./state { SavedSheet, State }

pub data OpenSheet { id: Text, owner: Text, sheet: Sheet }

pub fn is_manager(user: User) -> Bool { user.role >= Role.manager.rank() }

pub fn check_is_manager(user: User) {
  if not is_manager(user) { fail calls.forbidden("Only a manager can see this.") }
}

// This is the only way for a query to look inside a sheet.
pub fn open(user: User, id: Str, saved: SavedSheet) -> OpenSheet? {
  claim (result is not none) == (saved.owner == user.id or user.role >= Role.manager.rank())

  if saved.owner != user.id and not is_manager(user) { return none }
  OpenSheet { id, owner: saved.owner, sheet: try saved.read(private_rows.read_as(saved.owner)) }
}

// A worker gets the same answer for someone else's sheet as for one that doesn't exist.
pub fn find(db: State, user: User, id: Str) -> OpenSheet {
  if db.sheets.get(id) is some(saved) and open(user, id, saved) is some(found) { return found }
  fail calls.not_found("That sheet has been withdrawn, or isn't yours.")
}

pub fn visible(db: State, user: User) -> List<OpenSheet> {
  ids = if is_manager(user) {
    db.sheets.all().keys()
  } else {
    db.sheets.all_with_key(it => it.owner, user.id).keys()
  }

  ids.map(id => find(db, user, id))
}

pub fn own_returned(db: State, user: User) -> List<OpenSheet> {
  db.sheets.all_with_key(it => it.returned_to, user.id).keys().map(id => find(db, user, id))
}

// The earliest hatch comes first.
pub fn accepted(db: State, user: User, period: Period, now: Moment) -> List<OpenSheet> {
  claim succeeds == (user.role >= Role.manager.rank())
  claim if succeeds { are_counted(result, db, period, now) }

  check_is_manager(user)
  accepted_ids(db, period, now).map(id => find(db, user, id))
}

// These are the period's accepted sheets, as they're saved. Each is here once, and no other is.
pub spec fn are_counted(sheets: [OpenSheet], db: State, period: Period, now: Moment) -> Bool {
  sheets.all_distinct(it => it.id)
    and every it in sheets {
      db.sheet(it.id) == it.sheet and should_count(db, it.id, period, now)
    }
    and every id: Text {
      if should_count(db, id, period, now) {
        any it in sheets { it.id == id }
      }
    }
}

spec fn should_count(db: State, id: Str, period: Period, now: Moment) -> Bool {
  db.sheet(id) is some(saved)
    and saved.status == :accepted
    and period.covers(saved.tray.hatched_on, now)
}

fn accepted_ids(db: State, period: Period, now: Moment) -> List<Text> {
  claim every id in result { should_count(db, id, period, now) }
  claim every id: Text {
    if should_count(db, id, period, now) { result.has(id) }
  }

  claim result.all_distinct(id => id)

  // A proof can't follow a range of dates in an index, or tell that a walk has each row only once.
  // So this asks for one day at a time, and goes through a Set.
  ids = if period.dates(now) is some(dates) {
    dates.flat_map(day => accepted_on(db, day))
  } else {
    accepted_on_any_day(db)
  }

  Set.of(ids).into_list()
}

fn accepted_on(db: State, day: time.Date) -> List<Text> {
  claim every id in result {
    db.sheet(id)?.status == :accepted and db.sheet(id)?.tray.hatched_on == day
  }

  claim every id: Text {
    if db.sheet(id)?.status == :accepted and db.sheet(id)?.tray.hatched_on == day { result.has(id) }
  }

  db.sheets.all_with_key(it => it.accepted, day).keys()
}

fn accepted_on_any_day(db: State) -> List<Text> {
  claim every id in result { db.sheet(id)?.status == :accepted }
  claim every id: Text {
    if db.sheet(id)?.status == :accepted { result.has(id) }
  }

  db.sheets.all_by(it => it.accepted).keys()
}

pub fn waiting(db: State, user: User, limit: Size) -> List<OpenSheet> {
  check_is_manager(user)
  db.sheets.all_by(it => it.waiting).limit(limit).keys().map(id => find(db, user, id))
}

pub fn waiting_count(db: State, user: User) -> Int {
  if is_manager(user) { db.sheets.all_by(it => it.waiting).count() } else { 0 }
}

// Those of these sheets that can be accepted. An id that's repeated gives its sheet only once.
pub fn acceptable(db: State, user: User, ids: [Text]) -> List<OpenSheet> {
  claim succeeds == (user.role >= Role.manager.rank())
  claim if succeeds {
    result.all_distinct(it => it.id) and every it in result { it.is_waiting(db) }
  }

  claim if succeeds
      and ids.all_distinct(id => id)
      and every id in ids { db.sheet(id)?.status == :waiting } {
    result.map(it => it.id) == ids
  }

  check_is_manager(user)

  var found = List<OpenSheet>(), tried = Set<Text>()
  for at, id in ids {
    invariant every other: Text { tried.has(other) == ids[..at].has(other) }
    invariant every it in found { tried.has(it.id) and it.is_waiting(db) }
    invariant if ids.all_distinct(other => other)
        and every other in ids { db.sheet(other)?.status == :waiting } {
      found.map(it => it.id) == ids[..at]
    }

    if tried.has(id) { continue }
    tried.add(id)
    saved = db.sheets.get(id) else continue
    if open(user, id, saved) is some(it) and may(user, it, :accept) { found.push(it) }
  }

  found
}

// It's waiting, and is just as it's saved.
spec fn OpenSheet.is_waiting(self, db: State) -> Bool {
  db.sheet(@id) == @sheet and db.sheets.row(@id)?.owner == @owner and @sheet.status == :waiting
}

pub type Action = change | accept | send_back

pub fn find_to(action: Action, db: State, user: User, id: Str) -> OpenSheet {
  found = find(db, user, id)
  if refusal(user, found, action) is some(reason) { fail calls.forbidden(reason) }
  found
}

// The page's buttons follow this, so they offer only what the server would allow.
pub fn may(user: User, found: OpenSheet, action: Action) -> Bool {
  refusal(user, found, action) is none
}

fn refusal(user: User, found: OpenSheet, action: Action) -> Str? {
  refusals(action, found.sheet.status, is_own: found.owner == user.id, by_manager: is_manager(user))
}

// The first row that matches wins.
table refusals(action: Action, status: Status, is_own: Bool, by_manager: Bool) -> Str? {
  :change | _          | false | _     => "Only whoever handed in a sheet can change it."
  :change | :accepted  | _     | _     => "This sheet has been accepted, so it can't be changed."
  _       | :withdrawn | _     | _     => "This sheet has been withdrawn, so it can't be changed."
  :change | _          | _     | _     => none
  _       | _          | _     | false => "Only a manager can accept or return a sheet."
  _       | :returned  | _     | _     => "This sheet has already been returned."
  :accept | :accepted  | _     | _     => "This sheet has already been accepted."
  _       | _          | _     | _     => none
}
