// What the server saves, and the rules that it follows. Rows are held in memory, and each change is
// synced to a log on disk before the reply is sent.
import unicode
import server/members
import server/saved_state
import server/store
import ./roles { Role }

// A form shows the message that follows each `where`.
pub type UserName = Text
  where not it.is_blank() and it.char_count() <= 100, "Enter a name of up to 100 characters."

pub type Kind = flock | incubator

pub type EntryName = Text
  where not it.is_blank() and it.char_count() <= 40, "Enter a name of up to 40 characters."

pub type EntryNote = Text where it.char_count() <= 100, "Keep this to 100 characters."

pub data EntryDetails { name: EntryName, note: EntryNote }

// A flock or an incubator, as the register has it.
pub data Entry { kind: Kind, details: EntryDetails, is_retired: Bool = false }

pub fn Entry.name_key(self) -> (Int, Text) { (Int(@kind), unicode.name_key(@details.name)) }

pub data RegisterIndexes { name: store.Index<(Int, Text)> }

pub RegisterIndexes is store.Indexes<Text, Entry> {
  fn add_keys(edit self, _id: Text, entry: Entry) { @name.add_unique(entry.name_key()) }
}

// Each table is keyed by id.
pub type State {
  // Colleagues are shown these, and not email addresses.
  pub names: store.Table<Text, UserName> = store.Table(),
  pub register: store.Table<Text, Entry, store.InMemory, RegisterIndexes> = store.Table(),
}

pub State is store.Tables

pub const database = saved_state.Database<State>.new()

// Users sign in with an email address that they've shown is theirs. Their session is in a cookie.
pub const store_options: saved_state.Options = saved_state.Options {
  members: members.Options {
    token_transport: :cookie,
    names: :confirmed_emails,
    // So that an admin who leaves can be removed by another. Any admin can then demote or disable
    // the rest, so say that in your README.
    top_role: Role.admin.rank(),
  },
}

pub State is saved_state.Stored {
  keeps_members = true
  keeps_jobs = true
  staff_role = Role.manager.rank()  // The lowest rank for an export that takes `Staff`.

  // This runs after every change, whichever mutation, job or sign-up made it. If a rule is broken,
  // nothing is saved. To add a rule, copy one of these, and test it in state.tests.
  fn rules(before: State, after: State, edit tx: saved_state.Tx) {
    // A new table won't compile until it's listed here. Give it a rule, or write `name: _`.
    State { names, register } = after

    only_own_name = names.all_changes(before.names, (member_id, _, _) => member_id == tx.user_id)
    tx.guard_rule(
      "only a manager can set someone else's name",
      only_own_name or tx.role >= Role.manager.rank(),
    )

    is_unchanged = register.all_changes(before.register, (_, _, _) => false)
    kept_register = tx.keeps_rule(
      "only a manager changes the register",
      is_unchanged or tx.role >= Role.manager.rank(),
    )
    proved require kept_register
  }
}
