// The parts of a sheet that several screens show.
import locale
import messages
import ../../src/sheet { Status }
import ../../src/shown_sheet { NamedTray, ShownSheet }

table Say                                         | text: Literal? {
  status(status: Status)                          | `{status, select, waiting {Waiting} returned {Returned} withdrawn {Withdrawn} other {Accepted}}`
  tray(label: Text)                               | `Tray {label}`
  origin(flock: Text, incubator: Text, day: Text) | `{flock} in {incubator}, hatched {day}`
  returned_by(person: Text, reason: Text)         | `{person} returned this: {reason}`
}

Say is translated

pub fn status_name(status: Status) -> Text { say(:status(status)) }
pub fn tray_title(label: Str) -> Text { say(:tray(label)) }

pub fn origin(written: NamedTray) -> Text {
  say(:origin(written.flock, written.incubator, locale.date(written.tray.hatched_on)))
}

table tone(status: Status) -> Literal {
  :waiting   => "warning"
  :returned  => "danger"
  :accepted  => "success"
  :withdrawn => ""
}

pub view StatusBadge(status: Status) {
  <span class="badge {tone(status)}">{status_name(status)}</span>
}

pub view ReturnNotice(sheet: ShownSheet) {
  if sheet.history.last() is some(step) and step.event is :returned(reason) {
    <p class="alert danger">{say(:returned_by(step.person, reason))}</p>
  }
}
