// A manager accepts or returns each sheet.
import calls { Seen }
import server/backend { Tx, User }
import ./access
import ./roles { Role }
import ./sheet { Reason }
import ./sheets
import ./shown_sheet { Revision, ShownSheet }
import ./state { State }

// More come into the queue as these are dealt with.
const queue_size = 30

// The sheets that are waiting, from the earliest hatch on.
export query queue(user: User, db: State) -> List<ShownSheet> {
  claim if succeeds {
    every shown in result { shown.is_current(db) }
  }

  access.waiting(db, user, limit: queue_size).map(found => shown_sheet.of(db, user, found))
}

export mutation accept(user: User, edit db: State, edit tx: Tx, seen: Seen<Revision>) {
  // A manager can accept a waiting sheet, but only if it hasn't changed since they saw it.
  spec id = seen.value.id
  spec was = (old db).sheet(id)
  claim succeeds
    == (user.role >= Role.manager.rank()
      and seen.value.is_current(old db)
      and was?.status == :waiting)
  claim if succeeds {
    db.sheet(id)?.status == :accepted and db.sheet(id)?.tray == was?.tray
  }

  claim db.sheets.differs_only_at(old db.sheets, id)

  found = access.find_to(:accept, db, user, seen.value.id)
  seen.check_unchanged(Revision(found))
  sheets.record(edit db, tx, found, :accepted)
}

export mutation send_back(
  user: User,
  edit db: State,
  edit tx: Tx,
  seen: Seen<Revision>,
  reason: Reason,
) {
  spec id = seen.value.id
  spec was = (old db).sheet(id)
  claim succeeds
    == (user.role >= Role.manager.rank()
      and seen.value.is_current(old db)
      and was?.status is some(:waiting | :accepted))
  claim if succeeds { db.sheet(id)?.history.last()?.event == :returned(reason) }
  claim db.sheets.differs_only_at(old db.sheets, id)

  found = access.find_to(:send_back, db, user, seen.value.id)
  seen.check_unchanged(Revision(found))
  sheets.record(edit db, tx, found, :returned(reason))
}
