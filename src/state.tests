// These tests break each rule on purpose. The mutations never do, so nothing else would notice if
// one were weakened.
import ../share/eggs { Counts }
import ./sheet { Event, Step, Tray }

fn entry(kind: Kind, name: Str) -> Entry {
  Entry { kind, details: EntryDetails { name, note: "" } }
}

fn tray(label: Str, hatched: Int = 70) -> Tray {
  Tray {
    flock_id: "north",
    incubator_id: "one",
    label,
    hatched_on: time.date(Moment.epoch()),
    counts: Counts { set: 100, infertile: 10, broken: 2, hatched },
    remark: "",
  }
}

fn put_sheet(edit db: State, owner: Str, written: Tray) {
  db.sheets.put(written.label, Private(owner, Sheet(written, owner, Moment.epoch())))
}

// Records an event without any of the mutations' checks.
fn force(edit db: State, id: Str, event: Event, owner: Str = "nok") {
  var changed = copy inside(db.sheets.get(id) else panic("no such sheet"))
  changed.record(Step { event, user_id: "", at: Moment.epoch() })
  db.sheets.put(id, Private(owner, changed))
}

// Nok has three sheets, each of which has its status as its id and its label.
fn sample_state() -> State {
  var db = State {}
  db.register.put("north", entry(:flock, "North"))
  db.register.put("one", entry(:incubator, "One"))
  for id in ["waiting", "returned", "accepted"] { put_sheet(edit db, "nok", tray(id)) }
  force(edit db, "returned", :returned("Count again"))
  force(edit db, "accepted", :accepted)
  db
}

// Malee is the manager, and everyone else is a worker.
fn is_allowed(user_id: Str, make_edit: fn(edit State)) -> Bool {
  role = if user_id == "malee" { Role.manager } else { Role.worker }
  before = sample_state()
  var after = copy before, tx = saved_state.fake_tx(user_id, Moment.epoch(), role.rank())
  make_edit(edit after)
  saved_state.run_rules(before, after, edit tx)
  tx.broken_rule is none
}

test "only a manager can set someone else's name" {
  expect is_allowed(each("nok", "malee"), db => db.names.put("nok", "Nok"))
  expect not is_allowed("lek", db => db.names.put("nok", "Nok"))
}

test "only a manager changes the register" {
  expect is_allowed("malee", db => db.register.put("new", entry(:flock, "South")))
  expect not is_allowed("nok", db => db.register.put("new", entry(:flock, "South")))
}

test "a sheet is in the name of whoever handed it in" {
  expect is_allowed("nok", db => put_sheet(edit db, "nok", tray("new")))
  other = each("lek", "malee")
  expect not is_allowed(other, db => put_sheet(edit db, "nok", tray("new")))
  expect not is_allowed(
    other,
    db => force(edit db, "waiting", :handed_in(tray("waiting")), owner: other),
  )
}

test "people change only their own unaccepted sheets" {
  (user_id, id) = (each("nok", "lek", "malee"), each("waiting", "returned", "accepted"))
  may = user_id == "nok" and id != "accepted"
  expect is_allowed(user_id, db => force(edit db, id, :handed_in(tray(id, hatched: 71)))) == may
  expect is_allowed(user_id, db => db.sheets.remove(id)) == may
}

test "only a manager accepts or returns a sheet" {
  event: Event = each(:accepted, :returned("Count again"))
  expect is_allowed("malee", db => force(edit db, "waiting", event))
  expect not is_allowed(each("nok", "lek"), db => force(edit db, "waiting", event))
  expect not is_allowed("nok", db => force(edit db, "accepted", :handed_in(tray("accepted"))))
}

test "a sheet is only accepted as it was handed in" {
  expect not is_allowed("malee", db => force(edit db, "returned", :accepted))
  expect not is_allowed("malee", db => {
    put_sheet(edit db, "malee", tray("new"))
    force(edit db, "new", :accepted, owner: "malee")
  })
}

test "each change adds to a sheet's history" {
  expect not is_allowed("nok", db => put_sheet(edit db, "nok", tray("returned")))
  expect not is_allowed("nok", db => {
    put_sheet(edit db, "nok", tray("waiting", hatched: 5))
    force(edit db, "waiting", :handed_in(tray("waiting")))
  })
}

test "a sheet names a listed flock and incubator, which stay on their lists" {
  expect not is_allowed("nok", db => put_sheet(edit db, "nok", Tray {
    ..tray("new"),
    flock_id: "one",
  }))

  expect not is_allowed("nok", db => put_sheet(edit db, "nok", Tray {
    ..tray("new"),
    incubator_id: "two",
  }))

  expect not is_allowed("malee", db => db.register.remove("north"))
  expect not is_allowed("malee", db => db.register.put("north", entry(:incubator, "North")))
}
