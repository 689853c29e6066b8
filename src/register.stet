// The register lists the hatchery's flocks and incubators. Everyone chooses from it, and managers
// keep it.
import calls { Edit, Seen }
import server/backend { Staff, Tx, User }
import ./state { Entry, EntryDetails, EntryName, Kind, State }
import ./typed { check_shows_something, refusal_of_blank }

pub data Listing { key id: Text, kind: Kind, details: EntryDetails, is_retired: Bool }

// A flock or an incubator, as the results and the repairs give it.
pub data Named { key id: Text, name: Text }

pub fn name_of(db: State, id: Str) -> Text {
  (db.register.get(id) else panic("an entry is never removed")).details.name
}

// Looks up an id that came from an address.
pub fn look_up(db: State, kind: Kind, id: Str) -> Named {
  if db.register.get(id)?.kind != kind { fail calls.not_found() }
  Named { id, name: name_of(db, id) }
}

export query list(_: User, db: State, kind: Kind) -> List<Listing> {
  db.register.all().map(row => listing(row.key(), row.value())).filter(it => it.kind == kind)
}

export mutation add(
  _: Staff,
  edit db: State,
  edit tx: Tx,
  kind: Kind,
  details: EntryDetails,
) -> Text {
  (id, entry) = (tx.new_id(), Entry { kind, details })
  check_name(db, id, entry)
  db.register.insert(id, entry)
  id
}

export mutation update(
  _: Staff,
  edit db: State,
  id: Text,
  change: Edit<EntryDetails>,
) -> EntryDetails {
  var entry = db.register.get(id) else fail calls.not_found()
  entry.details = change.over(entry.details)
  check_name(db, id, entry)
  db.register.put(id, entry)
  entry.details
}

// Sheets refer to entries, so one that's no longer used is retired, and not deleted.
export mutation set_retired(_: Staff, edit db: State, seen: Seen<Listing>, is_retired: Bool) {
  id = seen.value.id
  entry = db.register.get(id) else fail calls.not_found()
  seen.check_unchanged(listing(id, entry))
  db.register.put(id, Entry { ..entry, is_retired })
}

const no_name = refusal_of_blank<EntryName>()

fn check_name(db: State, id: Str, entry: Entry) {
  check_shows_something(entry.details.name, field: "name", refusal: no_name)
  if db.register.all_with_key(it => it.name, entry.name_key()).keys().any(holder => holder != id) {
    fail calls.invalid("That name is already on the list.", field: "name")
  }
}

fn listing(id: Str, entry: Entry) -> Listing {
  Listing { id, kind: entry.kind, details: entry.details, is_retired: entry.is_retired }
}
