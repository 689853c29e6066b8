// Managers record the repairs of each incubator, and cancel those that were a mistake.
import calls
import time
import server/backend { Tx, User }
import ./access
import ./account
import ./register { Named }
import ./repair { Repair, RepairNote, Signature }
import ./state { State }
import ./typed { check_date, check_shows_something, refusal_of_blank }

pub data ShownSignature { person: Text, at: Moment }

pub data ShownRepair {
  key id: Text,
  day: time.Date,
  note: Text,
  recorded: ShownSignature,
  cancelled: ShownSignature?,
}

// The latest date comes first, and on one date, the last to be recorded.
pub data RepairList { incubator: Named, repairs: List<ShownRepair> }

export query list(user: User, db: State, incubator_id: Text) -> RepairList {
  claim if succeeds { access.is_manager(user) }

  access.check_is_manager(user)
  incubator = register.look_up(db, :incubator, incubator_id)
  rows = db.repairs.all_with_key(it => it.incubator, incubator_id)
  repairs = rows.map(row => shown(db, row.key(), row.value()))
  RepairList { incubator, repairs: repairs.sorted_by(it => it.day).reversed() }
}

export mutation record(
  user: User,
  edit db: State,
  edit tx: Tx,
  incubator_id: Text,
  day: time.Date,
  note: RepairNote,
) -> Text {
  claim if succeeds {
    db.repairs.row(result)
      == Repair { incubator_id, day, note, recorded: Signature { user_id: user.id, at: tx.now } }
  }

  claim identical(db.sheets, old db.sheets)

  access.check_is_manager(user)
  check_repair(db, incubator_id, day, note, now: tx.now)
  id = tx.new_id()
  db.repairs.insert(id, Repair { incubator_id, day, note, recorded: signature(user, tx) })
  id
}

// An id is enough to go by, since nothing else about a repair can have changed since it was seen.
export mutation cancel(user: User, edit db: State, edit tx: Tx, id: Text) {
  spec is_in_force = (old db).repairs.row(id) is some(was) and was.cancelled is none
  claim succeeds == (access.is_manager(user) and is_in_force)
  claim if succeeds { db.repairs.row(id)?.cancelled is not none }
  claim db.repairs.differs_only_at(old db.repairs, id)
  claim identical(db.sheets, old db.sheets)

  access.check_is_manager(user)
  saved = db.repairs.get(id) else fail calls.not_found()
  if saved.cancelled is not none {
    fail calls.invalid("This repair has already been cancelled.")
  }

  db.repairs.put(id, Repair { ..saved, cancelled: signature(user, tx) })
}

const no_note = refusal_of_blank<RepairNote>()

fn check_repair(db: State, incubator_id: Str, day: time.Date, note: Str, now: Moment) {
  if db.register.get(incubator_id)?.kind != :incubator {
    fail calls.invalid("Only an incubator can be repaired.")
  }

  check_date(day, now, field: :day)
  check_shows_something(note, field: "note", refusal: no_note)
  if db.repairs.count_by(it => it.in_force, (incubator_id, day)) > 0 {
    fail calls.invalid("This incubator already has a repair on that date.", field: "day")
  }
}

fn signature(user: User, tx: Tx) -> Signature { Signature { user_id: user.id, at: tx.now } }

fn shown(db: State, id: Str, saved: Repair) -> ShownRepair {
  ShownRepair {
    id,
    day: saved.day,
    note: saved.note,
    recorded: with_name(db, saved.recorded),
    cancelled: saved.cancelled.map(it => with_name(db, it)),
  }
}

fn with_name(db: State, signed: Signature) -> ShownSignature {
  ShownSignature { person: account.name_of(db, signed.user_id), at: signed.at }
}
