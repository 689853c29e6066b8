// These tests break each rule on purpose. The mutations never do, so nothing else would notice if
// one were weakened.
import ./helpers { counts, sample_tray }
import ./sheet { Event, Status, Step, Tray }

fn entry(kind: Kind, name: Str) -> Entry {
  Entry { kind, details: EntryDetails { name, note: "" } }
}

// A sample tray has 70 hatched.
const recount = counts(100, 10, 2, 71)

fn step(user_id: Str, event: Event) -> Step { Step { event, user_id, at: Moment.epoch() } }

fn put_sheet(edit db: State, owner: Str, written: Tray) {
  db.sheets.put(written.label, Private(owner, Sheet(written, owner, Moment.epoch())))
}

// Edits a sheet without any of the mutations' checks.
fn tamper(edit db: State, id: Str, make_edit: fn(edit Sheet)) {
  saved = db.sheets.get(id) else panic("no such sheet")
  var changed = copy inside(saved)
  make_edit(edit changed)
  db.sheets.put(id, Private(saved.owner, changed))
}

fn force(edit db: State, id: Str, user_id: Str, event: Event) {
  tamper(edit db, id, it => it.record(step(user_id, event)))
}

fn give_to(edit db: State, id: Str, owner: Str) {
  saved = db.sheets.get(id) else panic("no such sheet")
  db.sheets.put(id, Private(owner, inside(saved)))
}

// Nok has three sheets, each of which has its status as its id and its label.
fn sample_state() -> State {
  var db = State {}
  db.register.put("north", entry(:flock, "North"))
  db.register.put("south", entry(:flock, "Southern"))
  db.register.put("one", entry(:incubator, "One"))
  for id in ["waiting", "returned", "accepted"] { put_sheet(edit db, "nok", sample_tray(id)) }
  force(edit db, "returned", "malee", :returned("Count again"))
  force(edit db, "accepted", "malee", :accepted)
  db
}

// Malee is the manager, and everyone else is a worker. The tests name the rule that they expect to
// break, so that one rule can't hide the loss of another.
fn broken_rule(user_id: Str, make_edit: fn(edit State), before: State = sample_state()) -> Text? {
  role = if user_id == "malee" { Role.manager } else { Role.worker }
  var after = copy before, tx = saved_state.fake_tx(user_id, Moment.epoch(), role.rank())
  make_edit(edit after)
  saved_state.run_rules(before, after, edit tx)
  "{try tx.broken_rule}"
}

test "only a manager can set someone else's name" {
  expect broken_rule(each("nok", "malee"), db => db.names.put("nok", "Nok")) is none
  expect broken_rule("lek", db => db.names.put("nok", "Nok"))
    == "only a manager can set someone else's name"
}

test "only a manager changes the register" {
  expect broken_rule("malee", db => db.register.put("new", entry(:flock, "South"))) is none
  expect broken_rule("nok", db => db.register.put("new", entry(:flock, "South")))
    == "only a manager changes the register"
}

test "no name is listed twice" {
  expect broken_rule("malee", db => db.register.put("new", entry(:incubator, "North"))) is none
  id = each("new", "south")
  expect broken_rule("malee", db => db.register.put(id, entry(:flock, "north")))
    == "no name is listed twice"
}

test "no two sheets hold the same tray" {
  rule = "no two sheets hold the same tray"
  expect broken_rule("nok", db => put_sheet(edit db, "nok", sample_tray("RETURNED"))) is none
  taken = sample_tray(each("WAITING", "ACCEPTED"))
  expect broken_rule("nok", db => put_sheet(edit db, "nok", taken)) == rule
  expect broken_rule("nok", db => force(edit db, "returned", "nok", :handed_in(taken))) == rule
}

test "two sheets that an older release saved for one tray can still be accepted or returned" {
  var before = sample_state()
  put_sheet(edit before, "nok", sample_tray("waiting\u{200b}"))
  event: Event = each(:accepted, :returned("Counted twice"))
  expect broken_rule("malee", db => force(edit db, "waiting", "malee", event), before: before)
    is none
}

test "two flocks that an older release saved under one name can still be used, or retired" {
  var before = sample_state()
  before.register.put("north", entry(:flock, "หนอง\u{e19}\u{e49}\u{e33}ใส"))
  twin = entry(:flock, "หนอง\u{e19}\u{e33}\u{e49}ใส")
  before.register.put("south", twin)
  retired = Entry { ..twin, is_retired: true }
  expect broken_rule("malee", db => db.register.put("south", retired), before: before) is none
  expect broken_rule("nok", db => put_sheet(edit db, "nok", sample_tray("new")), before: before)
    is none
}

test "a sheet is in the name of whoever handed it in" {
  rule = "a sheet is in the name of whoever handed it in"
  expect broken_rule("nok", db => put_sheet(edit db, "nok", sample_tray("new"))) is none
  other = each("lek", "malee")
  expect broken_rule(other, db => put_sheet(edit db, "nok", sample_tray("new"))) == rule
  expect broken_rule(
    other,
    db => force(edit db, "returned", other, :handed_in(sample_tray("returned"))),
  ) == rule
  expect broken_rule(other, db => {
    force(edit db, "waiting", other, :handed_in(sample_tray("waiting")))
    give_to(edit db, "waiting", other)
  }) == rule
}

test "people change only their own unaccepted sheets" {
  (user_id, id) = (each("nok", "lek", "malee"), each("waiting", "returned", "accepted"))
  correcting = broken_rule(
    user_id,
    db => force(edit db, id, user_id, :handed_in(sample_tray(id, eggs: recount))),
  )
  withdrawing = broken_rule(user_id, db => db.sheets.remove(id))
  expect broken_rule(user_id, db => force(edit db, id, user_id, :withdrawn)) == withdrawing
  if user_id == "nok" and id != "accepted" {
    expect correcting is none and withdrawing is none
  } else {
    expect withdrawing == "people change only their own unaccepted sheets"
    expect if user_id == "nok" { correcting == withdrawing } else { correcting is not none }
  }
}

test "only a manager accepts or returns a sheet" {
  rule = "only a manager accepts or returns a sheet"
  event: Event = each(:accepted, :returned("Count again"))
  worker = each("nok", "lek")
  expect broken_rule("malee", db => force(edit db, "waiting", "malee", event)) is none
  expect broken_rule(worker, db => force(edit db, "waiting", worker, event)) == rule
  expect broken_rule(
    "nok",
    db => force(edit db, "accepted", "nok", :handed_in(sample_tray("accepted"))),
  ) == rule
}

test "a sheet is only accepted as it was handed in" {
  rule = "a sheet is only accepted as it was handed in"
  expect broken_rule("malee", db => force(edit db, "returned", "malee", :accepted)) == rule
  expect broken_rule("malee", db => {
    put_sheet(edit db, "malee", sample_tray("new"))
    force(edit db, "new", "malee", :accepted)
  }) == rule
}

test "a sheet that has ever been accepted is never deleted" {
  var before = sample_state()
  force(edit before, "accepted", "malee", :returned("Count again"))
  if each(true, false) {
    force(edit before, "accepted", "nok", :handed_in(sample_tray("accepted")))
  }

  expect broken_rule("nok", db => db.sheets.remove("accepted"), before: before)
    == "a sheet that has ever been accepted is never deleted"
}

test "a withdrawn sheet never changes again" {
  var before = sample_state()
  force(edit before, "returned", "nok", :withdrawn)
  (user_id, event) = each(
    ("nok", Event.handed_in(sample_tray("returned"))),
    ("nok", Event.withdrawn),
    ("malee", Event.returned("Count again")),
  )
  expect broken_rule(user_id, db => force(edit db, "returned", user_id, event), before: before)
    == "a withdrawn sheet never changes again"
}

test "each change adds one step to a sheet's history" {
  rule = "each change adds one step to a sheet's history"
  expect broken_rule("nok", db => put_sheet(edit db, "nok", sample_tray("returned"))) == rule
  expect broken_rule("nok", db => tamper(edit db, "waiting", it => it.tray.remark = "Wet")) == rule

  // This rewrites the first step of one sheet, and gives a new one two.
  id = each("waiting", "new")
  expect broken_rule("nok", db => {
    put_sheet(edit db, "nok", sample_tray(id, eggs: counts(100, 10, 2, 5)))
    force(edit db, id, "nok", :handed_in(sample_tray(id)))
  }) == rule

  // A forged step can't hide behind a true one.
  expect broken_rule("nok", db => {
    force(edit db, "waiting", "malee", :returned("Count again"))
    force(edit db, "waiting", "nok", :handed_in(sample_tray("waiting")))
  }) == rule
}

test "a sheet's history can't grow without end" {
  (status, user_id, event, is_allowed) = each(
    (Status.waiting, "malee", Event.accepted, true),
    (Status.waiting, "malee", Event.returned("Count again"), true),
    (Status.accepted, "malee", Event.returned("Count again"), true),
    (Status.returned, "nok", Event.withdrawn, true),
    (Status.returned, "malee", Event.returned("Count again"), false),
    (Status.waiting, "nok", Event.handed_in(sample_tray("waiting")), false),
    (Status.returned, "nok", Event.handed_in(sample_tray("returned")), false),
  )
  (id, size) = (status.name, each(49, 50, 1_000))
  var before = sample_state()
  tamper(edit before, id, it => it.history = List.filled(size, it.history[0]))
  expect broken_rule(user_id, db => force(edit db, id, user_id, event), before: before)
    == if is_allowed or size < 50 { none } else { "a sheet's history can't grow without end" }
}

test "a step says who really took it, and when" {
  forged =
    each(step("somchai", :accepted), Step { ..step("malee", :accepted), at: Moment.epoch() - 1s })

  expect broken_rule("malee", db => tamper(edit db, "waiting", it => it.record(forged)))
    == "a step says who really took it, and when"
}

test "a step says what became of the sheet" {
  (user_id, event, status, hatched) = each(
    ("nok", Event.handed_in(sample_tray("waiting")), Status.waiting, 71),
    ("nok", Event.handed_in(sample_tray("waiting", eggs: recount)), Status.waiting, 70),
    ("nok", Event.accepted, Status.waiting, 70),
    ("nok", Event.withdrawn, Status.waiting, 70),
    ("nok", Event.withdrawn, Status.withdrawn, 71),
    ("nok", Event.accepted, Status.withdrawn, 70),
    ("malee", Event.accepted, Status.returned, 70),
    ("malee", Event.returned("Count again"), Status.accepted, 70),
    ("malee", Event.handed_in(sample_tray("waiting")), Status.accepted, 70),
  )
  expect broken_rule(user_id, db => tamper(edit db, "waiting", it => {
    it.history.push(step(user_id, event))
    it.status = status
    it.tray = sample_tray("waiting", eggs: counts(100, 10, 2, hatched))
  })) == "a step says what became of the sheet"
}

test "a sheet names a listed flock and incubator, which stay on their lists" {
  unlisted = each(
    Tray { ..sample_tray("new"), flock_id: "one" },
    Tray { ..sample_tray("new"), incubator_id: "two" },
  )
  expect broken_rule("nok", db => put_sheet(edit db, "nok", unlisted))
    == "a sheet names a listed flock and incubator"

  rule = "a flock or an incubator stays on its list"
  expect broken_rule("malee", db => db.register.remove("north")) == rule
  expect broken_rule("malee", db => db.register.put("north", entry(:incubator, "North"))) == rule
}

fn signed(user_id: Str) -> Signature { Signature { user_id, at: Moment.epoch() } }

fn new_fan(user_id: Str = "malee") -> Repair {
  day = time.date(Moment.epoch())
  Repair { incubator_id: "one", day, note: "New fan", recorded: signed(user_id) }
}

fn cancelled(user_id: Str = "malee") -> Repair {
  Repair { ..new_fan(), cancelled: signed(user_id) }
}

// The rule that's broken if this person turns one repair into another.
fn broken_by_repair(user_id: Str, earlier: Repair?, later: Repair?) -> Text? {
  var before = sample_state()
  if earlier is some(saved) { before.repairs.put("fan", saved) }
  broken_rule(user_id, before: before, db => {
    if later is some(saved) { db.repairs.put("fan", saved) } else { db.repairs.remove("fan") }
  })
}

test "only a manager records or cancels a repair" {
  rule = "only a manager records or cancels a repair"
  expect broken_by_repair("malee", none, new_fan()) is none
  expect broken_by_repair("malee", new_fan(), cancelled()) is none
  expect broken_by_repair("nok", none, new_fan("nok")) == rule
  expect broken_by_repair("nok", new_fan(), cancelled("nok")) == rule
}

test "a repair is only ever cancelled, once" {
  rule = "a repair is only ever cancelled, once"
  expect broken_by_repair("malee", each(new_fan(), cancelled()), none) == rule
  expect broken_by_repair("malee", cancelled("somchai"), each(new_fan(), cancelled())) == rule
  rewritten = Repair { ..each(new_fan(), cancelled()), note: "New belt" }
  expect broken_by_repair("malee", new_fan(), rewritten) == rule
}

test "a repair says who recorded or cancelled it, and when" {
  rule = "a repair says who recorded or cancelled it, and when"
  backdated = Repair {
    ..new_fan(),
    recorded: Signature { ..signed("malee"), at: Moment.epoch() - 1s },
  }

  expect broken_by_repair("malee", none, each(new_fan("somchai"), backdated, cancelled())) == rule
  expect broken_by_repair("malee", new_fan(), cancelled("somchai")) == rule
}

test "a repair is of a listed incubator" {
  expect broken_by_repair("malee", none, Repair { ..new_fan(), incubator_id: each("north", "two") })
    == "a repair is of a listed incubator"
}
