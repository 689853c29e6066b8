// What the server saves, and the rules that it follows. Rows are held in memory, and each change is
// synced to a log on disk before the reply is sent.
import time
import server/members
import server/private_rows { Private }
import server/saved_state
import server/store
import ./repair { Repair, Signature }
import ./roles { Role }
import ./sheet { Sheet, TrayKey }
import ./spelling

// A form shows the message that follows each `where`.
pub type UserName = Text
  where not it.is_blank() and it.char_count() <= 100, "Enter a name of up to 100 characters."

pub type Kind = flock | incubator

pub type EntryName = Text
  where not it.is_blank() and it.char_count() <= 40, "Enter a name of up to 40 characters."

pub type EntryNote = Text where it.char_count() <= 100, "Keep this to 100 characters."

pub data EntryDetails { name: EntryName, note: EntryNote }

// A flock or an incubator, as the register has it.
pub data Entry { kind: Kind, details: EntryDetails, is_retired: Bool = false }

pub fn Entry.name_key(self) -> (Int, Text) { (Int(@kind), spelling.key(@details.name)) }

pub data RegisterIndexes { name: store.Index<(Int, Text)> }

pub RegisterIndexes is store.Indexes<Text, Entry> {
  fn add_keys(edit self, _id: Text, entry: Entry) { @name.add(entry.name_key()) }
}

// A sheet's owner is the person who handed it in. Queries can only open one through access.stet.
pub type SavedSheet = Private<Sheet>

pub data SheetIndexes {
  owner: store.Index<Text>,
  tray: store.Index<TrayKey>,
  waiting: store.Index<time.Date>,
  accepted: store.Index<time.Date>,
  returned_to: store.Index<Text>,
}

pub SheetIndexes is store.Indexes<Text, SavedSheet> {
  fn add_keys(edit self, _id: Text, saved: SavedSheet) {
    written = saved.read_for_index(@tray)
    @owner.add(saved.owner)
    match written.status {
      :waiting => @waiting.add(written.tray.hatched_on)
      :accepted => @accepted.add(written.tray.hatched_on)
      :returned => @returned_to.add(saved.owner)
      :withdrawn => {}
    }

    if written.held_tray() is some(key) { @tray.add(key) }
  }
}

pub data RepairIndexes { incubator: store.Index<Text>, in_force: store.Index<(Text, time.Date)> }

pub RepairIndexes is store.Indexes<Text, Repair> {
  fn add_keys(edit self, _id: Text, saved: Repair) {
    @incubator.add(saved.incubator_id)
    if saved.cancelled is none { @in_force.add_unique((saved.incubator_id, saved.day)) }
  }
}

// Each table is keyed by id.
pub type State {
  // Colleagues are shown these, and not email addresses.
  pub names: store.Table<Text, UserName> = store.Table(),
  pub register: store.Table<Text, Entry, store.InMemory, RegisterIndexes> = store.Table(),
  pub sheets: store.Table<Text, SavedSheet, store.InMemory, SheetIndexes> = store.Table(),
  pub repairs: store.Table<Text, Repair, store.InMemory, RepairIndexes> = store.Table(),

  // The id of whoever last invited each person.
  pub inviters: store.Table<Text, Text> = store.Table(),
}

pub State is store.Tables

pub const database = saved_state.Database<State>.new()

// Users sign in with an email address that they've shown is theirs. Their session is in a cookie.
pub const store_options: saved_state.Options = saved_state.Options {
  members: members.Options {
    token_transport: :cookie,
    names: :confirmed_emails,
    // This lets one admin remove another who has left.
    top_role: Role.admin.rank(),
  },
}

pub State is saved_state.Stored {
  keeps_members = true
  keeps_jobs = true
  staff_role = Role.manager.rank()  // The lowest rank for an export that takes `Staff`.

  // These run after every change. Those that say `keeps_rule` are also proved for every mutation,
  // which only works if their `proved require` is in this function itself.
  fn rules(before: State, after: State, edit tx: saved_state.Tx) {
    // A new table won't compile until it's listed here, so that its rules aren't forgotten.
    State { names: _, register: _, sheets: _, repairs: _, inviters: _ } = after
    is_manager = tx.role >= Role.manager.rank()

    // People's names.
    tx.guard_rule(
      "only a manager can set someone else's name",
      sets_only_own_name(before, after, tx) or is_manager,
    )

    // The register.
    kept_register = tx.keeps_rule(
      "only a manager changes the register",
      leaves_the_register(before, after) or is_manager,
    )
    proved require kept_register

    tx.guard_rule("no name is listed twice", takes_free_names(before, after))

    // Sheets: their trays, and who may change them.
    tx.guard_rule("no two sheets hold the same tray", takes_free_trays(before, after))

    kept_owners = tx.keeps_rule(
      "a sheet is in the name of whoever handed it in",
      is_in_own_name(before, after, tx),
    )
    proved require kept_owners

    kept_trays = tx.keeps_rule(
      "people change only their own unaccepted sheets",
      edits_only_own_unaccepted(before, after, tx),
    )
    proved require kept_trays

    kept_decisions = tx.keeps_rule(
      "only a manager accepts or returns a sheet",
      decides_nothing(before, after) or is_manager,
    )
    proved require kept_decisions

    // Sheets: what may become of them.
    kept_acceptance = tx.keeps_rule(
      "a sheet is only accepted as it was handed in",
      accepts_only_as_handed_in(before, after),
    )
    proved require kept_acceptance

    kept_counted = tx.keeps_rule(
      "a sheet that has ever been accepted is never deleted",
      deletes_none_that_counted(before, after),
    )
    proved require kept_counted

    kept_withdrawn =
      tx.keeps_rule("a withdrawn sheet never changes again", leaves_the_withdrawn(before, after))
    proved require kept_withdrawn

    // Sheets: their histories.
    kept_history =
      tx.keeps_rule("each change adds one step to a sheet's history", adds_one_step(before, after))
    proved require kept_history

    kept_short = tx.keeps_rule(
      "a sheet's history can't grow without end",
      keeps_histories_short(before, after),
    )
    proved require kept_short

    kept_signed =
      tx.keeps_rule("a step says who really took it, and when", signs_its_steps(before, after, tx))
    proved require kept_signed

    kept_truthful =
      tx.keeps_rule("a step says what became of the sheet", adds_true_steps(before, after))
    proved require kept_truthful

    // Repairs.
    kept_repairs = tx.keeps_rule(
      "only a manager records or cancels a repair",
      leaves_the_repairs(before, after) or is_manager,
    )
    proved require kept_repairs

    kept_as_recorded =
      tx.keeps_rule("a repair is only ever cancelled, once", only_adds_or_cancels(before, after))
    proved require kept_as_recorded

    kept_signatures = tx.keeps_rule(
      "a repair says who recorded or cancelled it, and when",
      signs_its_repairs(before, after, tx),
    )
    proved require kept_signatures
  }

  fn invariants(before: State, after: State, edit checks: saved_state.Checks) {
    State { register, sheets, repairs, .. } = after

    are_listed = sheets.all_new_values(
      before.sheets,
      saved => (copy inside(saved).tray.flock_id, copy inside(saved).tray.incubator_id),
      ((flock_id, incubator_id)) => {
        register.get(flock_id)?.kind == :flock and register.get(incubator_id)?.kind == :incubator
      },
    )
    kept_listed = checks.keeps_rule("a sheet names a listed flock and incubator", are_listed)
    proved require kept_listed

    are_of_incubators = repairs.all_new_values(
      before.repairs,
      saved => saved.incubator_id,
      id => register.get(id)?.kind == :incubator,
    )
    kept_repaired = checks.keeps_rule("a repair is of a listed incubator", are_of_incubators)
    proved require kept_repaired

    entries_stay = register.all_changes(before.register, (_, old_entry, new_entry) => {
      old_entry is none or new_entry?.kind == old_entry?.kind
    })

    kept_entries = checks.keeps_rule("a flock or an incubator stays on its list", entries_stay)
    proved require kept_entries
  }
}

// Each of these says whether a change keeps one rule. `old_row` is none for a row that's added, and
// `new_row` for one that's deleted. What they hold is called `earlier` and `later`.

// ---- People's names ----

fn sets_only_own_name(before: State, after: State, tx: saved_state.Tx) -> Bool {
  after.names.all_changes(before.names, (member_id, _, _) => member_id == tx.user_id)
}

// ---- The register ----

fn leaves_the_register(before: State, after: State) -> Bool {
  after.register.all_changes(before.register, (_, _, _) => false)
}

// A unique index can't do this. It would keep the server from starting if an older release had
// saved two spellings of one name.
fn takes_free_names(before: State, after: State) -> Bool {
  after.register.all_new_values(
    before.register,
    entry => entry.name_key(),
    key => after.register.count_by(it => it.name, key) <= 1,
  )
}

// ---- Sheets: their trays, and who may change them ----

// Like the rule for the register's names, this can't be a unique index.
fn takes_free_trays(before: State, after: State) -> Bool {
  after.sheets.all_new_values(
    before.sheets,
    row => inside(row).held_tray(),
    key => after.sheets.count_by(it => it.tray, key else return true) <= 1,
  )
}

fn is_in_own_name(before: State, after: State, tx: saved_state.Tx) -> Bool {
  after.sheets.all_changes(before.sheets, (_, old_row, new_row) => {
    later = new_row else return true
    if inside(later).status == :waiting and later.owner != tx.user_id { return false }
    if old_row is some(earlier) { later.owner == earlier.owner } else { later.owner == tx.user_id }
  })
}

fn edits_only_own_unaccepted(before: State, after: State, tx: saved_state.Tx) -> Bool {
  after.sheets.all_changes(before.sheets, (_, old_row, new_row) => {
    earlier = old_row else return true
    if new_row is some(later)
        and inside(later).tray == inside(earlier).tray
        and inside(later).status != :withdrawn {
      return true
    }

    earlier.owner == tx.user_id and inside(earlier).status != :accepted
  })
}

fn decides_nothing(before: State, after: State) -> Bool {
  after.sheets.all_changes(before.sheets, (_, old_row, new_row) => {
    if old_row is some(earlier) and inside(earlier).status == :accepted { return false }
    inside(new_row else return true).status is :waiting | :withdrawn
  })
}

// ---- Sheets: what may become of them ----

fn accepts_only_as_handed_in(before: State, after: State) -> Bool {
  after.sheets.all_changes(before.sheets, (_, old_row, new_row) => {
    later = inside(new_row else return true)
    if later.status != :accepted { return true }
    earlier = inside(old_row else return false)
    earlier.status == :waiting and earlier.tray == later.tray
  })
}

fn deletes_none_that_counted(before: State, after: State) -> Bool {
  after.sheets.all_changes(before.sheets, (_, old_row, new_row) => {
    earlier = inside(old_row else return true)
    new_row is not none or earlier.history.all(step => step.event is not :accepted)
  })
}

fn leaves_the_withdrawn(before: State, after: State) -> Bool {
  after.sheets.all_old_rows(before.sheets, row => inside(row).status != :withdrawn)
}

// ---- Sheets: their histories ----

fn adds_one_step(before: State, after: State) -> Bool {
  after.sheets.all_changes(before.sheets, (_, old_row, new_row) => {
    later = inside(new_row else return true)
    earlier = inside(old_row else return later.history.size == 1)
    later.history.size == earlier.history.size + 1
      and later.history[..earlier.history.size] == earlier.history
  })
}

// Each change saves the whole history again. A sheet that's past the limit can only be
// accepted, then returned and then withdrawn, so it never has more than 53 steps.
fn keeps_histories_short(before: State, after: State) -> Bool {
  after.sheets.all_changes(before.sheets, (_, old_row, new_row) => {
    later = inside(new_row else return true)
    earlier = inside(old_row else return true)
    later.history.size <= 50
      or later.status == :withdrawn
      or (earlier.status, later.status) is (:waiting, :accepted) | (:waiting | :accepted, :returned)
  })
}

fn signs_its_steps(before: State, after: State, tx: saved_state.Tx) -> Bool {
  after.sheets.all_changes(before.sheets, (_, _, new_row) => {
    step = inside(new_row else return true).history.last() else return false
    step.user_id == tx.user_id and step.at == tx.now
  })
}

fn adds_true_steps(before: State, after: State) -> Bool {
  after.sheets.all_changes(before.sheets, (_, old_row, new_row) => {
    later = new_row else return true
    Sheet { tray, status, history } = inside(later)
    step = history.last() else return false
    is_same_tray = old_row is some(earlier) and inside(earlier).tray == tray
    match step.event {
      :handed_in(written) => status == :waiting and tray == written
      :returned(_) => status == :returned and is_same_tray
      :accepted => status == :accepted and is_same_tray
      :withdrawn => status == :withdrawn and is_same_tray
    }
  })
}

// ---- Repairs ----

fn leaves_the_repairs(before: State, after: State) -> Bool {
  after.repairs.all_changes(before.repairs, (_, _, _) => false)
}

fn only_adds_or_cancels(before: State, after: State) -> Bool {
  after.repairs.all_changes(before.repairs, (_, old_row, new_row) => {
    earlier = old_row else return true
    later = new_row else return false
    later.cancelled is not none and earlier == Repair { ..later, cancelled: none }
  })
}

fn signs_its_repairs(before: State, after: State, tx: saved_state.Tx) -> Bool {
  after.repairs.all_changes(before.repairs, (_, old_row, new_row) => {
    later = new_row else return true
    caller = Signature { user_id: tx.user_id, at: tx.now }
    if old_row is none {
      later.recorded == caller and later.cancelled is none
    } else {
      later.cancelled == caller
    }
  })
}

// This is only for rules and claims, which show nothing to anyone.
fn inside(saved: SavedSheet) -> read Sheet {
  from saved

  saved.read(private_rows.read_as(saved.owner)) else never
}

// What's saved under an id, for claims to speak of.
pub spec fn State.sheet(self, id: Str) -> Sheet? { inside(try @sheets.row(id)) }
