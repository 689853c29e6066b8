// Proves that a worker learns nothing of repairs or of a colleague's sheets, apart from being told
// that a tray is taken. Each function here makes the same call in two hatcheries, in which those
// may differ in any way, and compares the replies. Nothing runs these. Add each new export here.
import calls { Edit, Seen }
import time
import extra/data_table { Query }
import server/backend { Now, Tx, User }
import ../share/calendar { Period }
import ./account
import ./matchups
import ./register
import ./repair { RepairNote }
import ./repairs
import ./results
import ./review
import ./roles { Role }
import ./sheet { Reason, Tray }
import ./sheet_list
import ./sheets
import ./shown_sheet { Revision }
import ./spells { Side }
import ./state { Kind, State }

// The user is a worker, and the two have the same names, the same lists, and the same sheets of
// that worker's.
spec fn should_look_alike(user: User, db: State, other: State) -> Bool {
  user.role < Role.manager.rank()
    and identical(db.names, other.names)
    and identical(db.register, other.register)
    and every id: Text {
      if db.sheets.row(id)?.owner == user.id or other.sheets.row(id)?.owner == user.id {
        identical(db.sheets.row(id), other.sheets.row(id))
      }
    }
}

// A refusal could give something away too.
type Reply<T, E> = answer(T) | refusal(E)

fn reply<T, E>(call: fn() -> T fails E) -> Reply<T, E> {
  :answer(call() catch failure { return :refusal(failure) })
}

fn agree<T, E>(db: State, other: State, ask: fn(State) -> T fails E) -> ProofOnly<Bool> {
  (here, there) = (reply(() => ask(db)), reply(() => ask(other)))
  proof_only(identical(here, there))
}

pub type Question =
  | profile
  | register(Kind)
  | sheet(id: Text)
  | queue
  | repairs(incubator_id: Text)
  | overview(Period)
  | square(period: Period, flock_id: Text, incubator_id: Text)
  | pairs(Period, Kind)
  | pair(period: Period, kind: Kind, first: Side, second: Side)

pub fn asking_tells_nothing(
  user: User,
  db: State,
  other: State,
  now: Now,
  question: Question,
) -> ProofOnly<Bool> fails nothing {
  proved require should_look_alike(user, db, other)
  claim result

  match question {
    :profile => agree(db, other, it => account.profile(user, it))
    :register(kind) => agree(db, other, it => register.list(user, it, kind))
    :sheet(id) => agree(db, other, it => sheets.one(user, it, id))
    :queue => agree(db, other, it => review.queue(user, it))
    :repairs(id) => agree(db, other, it => repairs.list(user, it, id))
    :overview(period) => agree(db, other, it => results.overview(user, it, now, period))
    :square(period, a, b) => agree(db, other, it => results.square(user, it, now, period, a, b))
    :pairs(period, kind) => agree(db, other, it => matchups.list(user, it, now, period, kind))
    :pair(period, kind, a, b) =>
      agree(db, other, it => matchups.one(user, it, now, period, kind, a, b))
  }
}

pub fn the_table_tells_nothing(user: User, db: State, other: State, query: Query) -> ProofOnly<Bool>
    fails nothing {
  proved require should_look_alike(user, db, other)
  claim result

  ids = db.sheets.all_with_key(it => it.owner, user.id).keys()
  other_ids = other.sheets.all_with_key(it => it.owner, user.id).keys()
  proof are_same_ids(ids, other_ids)
  agree(db, other, it => sheet_list.page(user, it, query))
}

pub fn returned_sheets_tell_nothing(user: User, db: State, other: State) -> ProofOnly<Bool>
    fails nothing {
  proved require should_look_alike(user, db, other)
  claim result

  ids = db.sheets.all_with_key(it => it.returned_to, user.id).keys()
  other_ids = other.sheets.all_with_key(it => it.returned_to, user.id).keys()
  proof are_same_ids(ids, other_ids)
  agree(db, other, it => sheet_list.returned(user, it))
}

// The two hatcheries also have to look alike afterward, so that no series of calls tells more.
fn change_alike<T, E>(
  user: User,
  db: State,
  other: State,
  tx: Tx,
  change: fn(edit State, edit Tx) -> T fails E,
) -> ProofOnly<Bool> {
  var first = copy db, first_tx = copy tx, second = copy other, second_tx = copy tx

  // allow(lost-edit): this is a dry run
  here = reply(() => change(edit first, edit first_tx))

  // allow(lost-edit): so is this
  there = reply(() => change(edit second, edit second_tx))
  proof_only(identical(here, there) and should_look_alike(user, first, second))
}

pub fn handing_in_tells_nothing(
  user: User,
  db: State,
  other: State,
  tx: Tx,
  tray: Tray,
) -> ProofOnly<Bool> fails nothing {
  proved require should_look_alike(user, db, other)
  proved require not is_taken(tray, user, db) and not is_taken(tray, user, other)
  claim result

  change_alike(
    user,
    db,
    other,
    tx,
    (it, its_tx) => sheets.hand_in(user, edit it, edit its_tx, tray),
  )
}

pub fn correcting_tells_nothing(
  user: User,
  db: State,
  other: State,
  tx: Tx,
  id: Text,
  change: Edit<Tray>,
) -> ProofOnly<Bool> fails nothing {
  proved require should_look_alike(user, db, other)
  proved require if db.sheet(id) is some(saved) and change.over(saved.tray) returns tray {
    not is_taken(tray, user, db) and not is_taken(tray, user, other)
  }

  claim result

  change_alike(
    user,
    db,
    other,
    tx,
    (it, its_tx) => sheets.correct(user, edit it, edit its_tx, id, change),
  )
}

pub type Decision = withdraw | accept | send_back(Reason)

pub fn deciding_tells_nothing(
  user: User,
  db: State,
  other: State,
  tx: Tx,
  seen: Seen<Revision>,
  decision: Decision,
) -> ProofOnly<Bool> fails nothing {
  proved require should_look_alike(user, db, other)
  claim result

  change_alike(user, db, other, tx, (it, its_tx) => match decision {
    :withdraw => sheets.withdraw(user, edit it, edit its_tx, seen)
    :accept => review.accept(user, edit it, edit its_tx, seen)
    :send_back(reason) => review.send_back(user, edit it, edit its_tx, seen, reason)
  })
}

pub fn accepting_all_tells_nothing(
  user: User,
  db: State,
  other: State,
  tx: Tx,
  seen: Seen<List<Revision>>,
) -> ProofOnly<Bool> fails nothing {
  proved require should_look_alike(user, db, other)
  claim result

  change_alike(user, db, other, tx, (it, its_tx) => {
    review.accept_all(user, edit it, edit its_tx, seen)
  })
}

pub type RepairChange =
  | record(incubator_id: Text, day: time.Date, note: RepairNote)
  | cancel(id: Text)

pub fn changing_repairs_tells_nothing(
  user: User,
  db: State,
  other: State,
  tx: Tx,
  change: RepairChange,
) -> ProofOnly<Bool> fails nothing {
  proved require should_look_alike(user, db, other)
  claim result

  match change {
    :record(id, day, note) => change_alike(user, db, other, tx, (it, its_tx) => {
      repairs.record(user, edit it, edit its_tx, id, day, note)
    })
    :cancel(id) => change_alike(user, db, other, tx, (it, its_tx) => {
      repairs.cancel(user, edit it, edit its_tx, id)
    })
  }
}

spec fn is_taken(tray: Tray, user: User, db: State) -> Bool {
  holders = db.sheets.rows_with(it => it.tray, tray.identity())
  any id: Text { holders.get(id) is some(saved) and saved.owner != user.id }
}

proof fn are_same_ids(ids: [Text], others: [Text]) {
  require every id in ids { others.has(id) }
  require every id in others { ids.has(id) }
  require is_rising(ids) and is_rising(others)
  claim ids == others
}

spec fn is_rising(ids: [Text]) -> Bool {
  every j in 0..ids.size {
    every i in 0..j { ids[i] < ids[j] }
  }
}
