// A manager accepts or returns each sheet.
import calls { Seen }
import server/backend { Tx, User }
import ./access
import ./sheet { Reason }
import ./sheets
import ./shown_sheet { Revision, ShownSheet }
import ./state { State }

// More come into the queue as these are dealt with.
const queue_size = 30

// The sheets that are waiting, from the earliest hatch on.
export query queue(user: User, db: State) -> List<ShownSheet> {
  access.waiting(db, user, limit: queue_size).map(found => shown_sheet.of(db, user, found))
}

export mutation accept(user: User, edit db: State, edit tx: Tx, seen: Seen<Revision>) {
  found = access.find_to(:accept, db, user, seen.value.id)
  seen.check_unchanged(Revision(found))
  sheets.record(edit db, tx, found, :accepted)
}

export mutation send_back(
  user: User,
  edit db: State,
  edit tx: Tx,
  seen: Seen<Revision>,
  reason: Reason,
) {
  found = access.find_to(:send_back, db, user, seen.value.id)
  seen.check_unchanged(Revision(found))
  sheets.record(edit db, tx, found, :returned(reason))
}
