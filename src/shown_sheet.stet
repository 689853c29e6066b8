// A sheet as the page gets it.
import server/backend { User }
import ./access { OpenSheet }
import ./account
import ./register
import ./sheet { Event, Status, Step, Tray }
import ./state { State }

// The page sends this back with a decision, which is refused if the sheet has changed since.
pub data Revision { id: Text, step_count: Int }

pub fn Revision.new(found: OpenSheet) -> Revision {
  Revision { id: found.id, step_count: found.sheet.history.size }
}

// Each change adds a step (`State.rules`), so a sheet with as many steps as before hasn't changed.
pub spec fn Revision.is_current(self, db: State) -> Bool {
  db.sheet(@id) is some(saved) and saved.history.size == @step_count
}

pub data NamedTray { tray: Tray, flock: Text, incubator: Text }
pub type ShownEvent = handed_in(NamedTray) | returned(Text) | accepted | withdrawn
pub data ShownStep { event: ShownEvent, person: Text, at: Moment }

pub data ShownSheet {
  key id: Text,
  revision: Revision,
  written: NamedTray,
  status: Status,
  author: Text,
  history: List<ShownStep>,
  may_change: Bool,
  may_accept: Bool,
  may_send_back: Bool,
  is_kept_if_withdrawn: Bool,
}

// It shows what's saved, and has the revision that goes with that.
pub spec fn ShownSheet.is_current(self, db: State) -> Bool {
  db.sheet(@id) is some(saved)
    and @written.tray == saved.tray
    and @written.flock == db.register.row(saved.tray.flock_id)?.details.name
    and @written.incubator == db.register.row(saved.tray.incubator_id)?.details.name
    and @status == saved.status
    and @is_kept_if_withdrawn == saved.history.any(step => step.event is :accepted)
    and @revision.id == @id
    and @revision.is_current(db)
}

pub fn of(db: State, user: User, found: OpenSheet) -> ShownSheet {
  ShownSheet {
    id: found.id,
    revision: Revision(found),
    written: with_names(db, found.sheet.tray),
    status: found.sheet.status,
    author: account.name_of(db, found.owner),
    history: found.sheet.history.map(step => shown_step(db, step)),
    may_change: access.may(user, found, :change),
    may_accept: access.may(user, found, :accept),
    may_send_back: access.may(user, found, :send_back),
    is_kept_if_withdrawn: found.sheet.has_been_accepted(),
  }
}

fn with_names(db: State, tray: Tray) -> NamedTray {
  NamedTray {
    tray,
    flock: register.name_of(db, tray.flock_id),
    incubator: register.name_of(db, tray.incubator_id),
  }
}

fn shown_step(db: State, step: Step) -> ShownStep {
  event: ShownEvent = match step.event {
    :handed_in(tray) => :handed_in(with_names(db, tray))
    :returned(reason) => :returned(reason)
    :accepted => :accepted
    :withdrawn => :withdrawn
  }

  ShownStep { event, person: account.name_of(db, step.user_id), at: step.at }
}
