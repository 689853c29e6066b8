// Handing in a sheet, reading it, correcting it and withdrawing it.
import calls { Edit, Seen }
import server/backend { Tx, User }
import server/private_rows { Private }
import ./access { OpenSheet }
import ./sheet { Event, Sheet, Step, Tray, TrayLabel }
import ./shown_sheet { Revision, ShownSheet }
import ./state { Kind, State }
import ./typed { check_date, check_shows_something, refusal_of_blank }

// No real sheet comes near this. Without it, one worker's corrections could fill the disk.
const most_steps = 50

export query one(user: User, db: State, id: Text) -> ShownSheet {
  claim if succeeds { result.id == id and result.is_current(db) }

  shown_sheet.of(db, user, access.find(db, user, id))
}

export mutation hand_in(user: User, edit db: State, edit tx: Tx, tray: Tray) -> Text {
  claim if succeeds {
    db.sheet(result)?.tray == tray and db.sheet(result)?.status == :waiting
  }

  id = tx.new_id()
  check_tray(db, id, tray, earlier: none, now: tx.now)
  db.sheets.insert(id, Private(user.id, Sheet(tray, user.id, tx.now)))
  id
}

// This also hands a returned sheet in again, even if a recount has found nothing to change.
export mutation correct(
  user: User,
  edit db: State,
  edit tx: Tx,
  id: Text,
  change: Edit<Tray>,
) -> Tray {
  claim if succeeds {
    db.sheet(id)?.tray == result and db.sheet(id)?.status == :waiting
  }

  claim if succeeds and (old db).sheet(id) is some(was) and change.over(was.tray) returns typed {
    result == typed
  }

  // Unless there was nothing to do, it adds one step. `State.rules` is proved from this.
  claim if succeeds and not identical(db.sheets.row(id), (old db).sheets.row(id)) {
    (old db).sheet(id) is some(was)
      and db.sheet(id) is some(saved)
      and saved.history.size == was.history.size + 1
      and saved.history[..was.history.size] == was.history
      and saved.history.last()
        == Step { event: :handed_in(result), user_id: tx.user_id, at: tx.now }
  }

  claim db.sheets.differs_only_at(old db.sheets, id)

  found = access.find_to(:change, db, user, id)
  tray = change.over(found.sheet.tray)
  if tray == found.sheet.tray and found.sheet.status is :waiting { return tray }

  if found.sheet.history.size >= most_steps {
    fail calls.invalid(
      "This sheet has been changed too many times. Withdraw it, and hand in a new one."
    )
  }

  check_tray(db, id, tray, earlier: found.sheet.tray, now: tx.now)
  record(edit db, tx, found, :handed_in(tray))
  tray
}

// A sheet that has ever been accepted is kept, so that a poor hatch can't vanish once it has
// counted.
export mutation withdraw(user: User, edit db: State, edit tx: Tx, seen: Seen<Revision>) {
  spec id = seen.value.id
  spec was = (old db).sheet(id)
  spec is_own = (old db).sheets.row(id)?.owner == user.id
  claim succeeds
    == (is_own and seen.value.is_current(old db) and was?.status is some(:waiting | :returned))
  claim if succeeds and was is some(earlier) {
    if any step in earlier.history { step.event is :accepted } {
      db.sheet(id)?.status == :withdrawn
    } else {
      db.sheet(id) is none
    }
  }

  claim db.sheets.differs_only_at(old db.sheets, id)

  found = access.find_to(:change, db, user, seen.value.id)
  seen.check_unchanged(Revision(found))
  if found.sheet.has_been_accepted() {
    record(edit db, tx, found, :withdrawn)
  } else {
    db.sheets.remove(found.id)
  }
}

pub fn record(edit db: State, tx: Tx, take found: OpenSheet, event: Event) {
  found.sheet.record(Step { event, user_id: tx.user_id, at: tx.now })
  db.sheets.put(found.id, Private(found.owner, found.sheet))
}

const no_label = refusal_of_blank<TrayLabel>()

fn check_tray(db: State, id: Str, tray: Tray, earlier: Tray?, now: Moment) {
  if not can_choose(db, :flock, tray.flock_id, is_kept: earlier?.flock_id == tray.flock_id) {
    fail calls.invalid("Choose a flock that's still in use.", field: "flock_id")
  }

  if not can_choose(
    db,
    :incubator,
    tray.incubator_id,
    is_kept: earlier?.incubator_id == tray.incubator_id,
  ) {
    fail calls.invalid("Choose an incubator that's still in use.", field: "incubator_id")
  }

  check_date(tray.hatched_on, now, field: :hatched_on)
  check_shows_something(tray.label, field: "label", refusal: no_label)
  if has_another_sheet(db, id, tray) {
    fail calls.invalid(
      "This tray already has a sheet, for that incubator and date.",
      field: "label",
    )
  }
}

fn has_another_sheet(db: State, id: Str, tray: Tray) -> Bool {
  spec holders = db.sheets.rows_with(it => it.tray, tray.identity())
  claim result == any holder: Text { holder != id and holders.get(holder) is not none }

  db.sheets.all_with_key(it => it.tray, tray.identity()).keys().any(holder => holder != id)
}

// A sheet may keep a flock or an incubator that has been retired since it was handed in.
fn can_choose(db: State, kind: Kind, id: Str, is_kept: Bool) -> Bool {
  db.register.get(id) is some(entry) and entry.kind == kind and (is_kept or not entry.is_retired)
}
