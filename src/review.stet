// A manager accepts or returns each sheet.
import calls { Seen }
import server/backend { Tx, User }
import ./access
import ./roles { Role }
import ./sheet { Reason, Step }
import ./sheets
import ./shown_sheet { Revision, ShownSheet }
import ./state { State }

// More come into the queue as these are dealt with.
const queue_size = 30

// The sheets that are waiting, from the earliest hatch on.
export query queue(user: User, db: State) -> List<ShownSheet> {
  claim if succeeds {
    every shown in result { shown.is_current(db) }
  }

  access.waiting(db, user, limit: queue_size).map(found => shown_sheet.of(db, user, found))
}

export mutation accept(user: User, edit db: State, edit tx: Tx, seen: Seen<Revision>) {
  // A manager can accept a waiting sheet, but only if it hasn't changed since they saw it.
  spec id = seen.value.id
  spec was = (old db).sheet(id)
  claim succeeds
    == (user.role >= Role.manager.rank()
      and seen.value.is_current(old db)
      and was?.status == :waiting)
  claim if succeeds {
    db.sheet(id)?.status == :accepted and db.sheet(id)?.tray == was?.tray
  }

  claim db.sheets.differs_only_at(old db.sheets, id)

  found = access.find_to(:accept, db, user, seen.value.id)
  seen.check_unchanged(Revision(found))
  sheets.record(edit db, tx, found, :accepted)
}

// Accepts the sheets that the manager saw, and returns how many. It doesn't ask what's waiting now,
// since that may include a sheet that they haven't seen.
export mutation accept_all(
  user: User,
  edit db: State,
  edit tx: Tx,
  seen: Seen<List<Revision>>,
) -> Int {
  spec listed = seen.value
  claim succeeds
    == (user.role >= Role.manager.rank()
      and listed.all_distinct(it => it.id)
      and every it in listed {
        it.is_current(old db) and (old db).sheet(it.id)?.status == :waiting
      })

  claim if succeeds {
    result == listed.size and every it in listed { has_gained_acceptance(it.id, old db, db, tx) }
  }

  // No other sheet changes, and if it's refused, none does.
  claim every id: Text {
    (succeeds and any it in listed { it.id == id })
      or identical(db.sheets.row(id), (old db).sheets.row(id))
  }

  current = access.acceptable(db, user, seen.value.map(it => it.id))
  seen.check_unchanged(current.map(found => Revision(found)))
  for at, found in current {
    invariant every i in 0..at { has_gained_acceptance(current[i].id, old db, db, tx) }
    invariant every id: Text {
      (any i in 0..at { current[i].id == id })
        or identical(db.sheets.row(id), (old db).sheets.row(id))
    }

    sheets.record(edit db, tx, found, :accepted)
  }

  current.size
}

// The sheet has the same owner and the same tray, and its history has one more step, which is the
// caller's.
spec fn has_gained_acceptance(id: Str, before: State, after: State, tx: Tx) -> Bool {
  before.sheet(id) is some(was)
    and after.sheet(id) is some(saved)
    and after.sheets.row(id)?.owner == before.sheets.row(id)?.owner
    and saved.status == :accepted
    and saved.tray == was.tray
    and saved.history == was.history + [Step { event: :accepted, user_id: tx.user_id, at: tx.now }]
}

export mutation send_back(
  user: User,
  edit db: State,
  edit tx: Tx,
  seen: Seen<Revision>,
  reason: Reason,
) {
  spec id = seen.value.id
  spec was = (old db).sheet(id)
  claim succeeds
    == (user.role >= Role.manager.rank()
      and seen.value.is_current(old db)
      and was?.status is some(:waiting | :accepted))
  claim if succeeds { db.sheet(id)?.history.last()?.event == :returned(reason) }
  claim db.sheets.differs_only_at(old db.sheets, id)

  found = access.find_to(:send_back, db, user, seen.value.id)
  seen.check_unchanged(Revision(found))
  sheets.record(edit db, tx, found, :returned(reason))
}
