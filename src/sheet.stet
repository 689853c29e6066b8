// A batch sheet, as it's saved. Who may change one is in state.stet.
import time
import ../share/eggs { Counts }
import ./spelling

pub type TrayLabel = Text
  where not it.is_blank() and it.char_count() <= 20, "Enter a label of up to 20 characters."

pub type Remark = Text where it.char_count() <= 500, "Keep this to 500 characters."

pub type Reason = Text
  where not it.is_blank() and it.char_count() <= 500, "Say what to check, in up to 500 characters."

// What a worker writes on a sheet.
pub data Tray {
  flock_id: Text,
  incubator_id: Text,
  label: TrayLabel,
  hatched_on: time.Date,
  counts: Counts,
  remark: Remark,
}

pub type TrayKey = (Text, time.Date, Text)

// Two sheets with the same key are about the same tray.
pub fn Tray.identity(self) -> TrayKey { (@incubator_id, @hatched_on, spelling.key(@label)) }

// Only a sheet that has been accepted before is kept as withdrawn. Any other is deleted.
pub type Status = waiting | returned | accepted | withdrawn

// A step that hands a sheet in keeps the tray as it was written, so that a correction can be seen.
pub type Event = handed_in(Tray) | returned(Reason) | accepted | withdrawn

pub data Step { event: Event, user_id: Text, at: Moment }

pub data Sheet { tray: Tray, status: Status, history: List<Step> }

pub fn Sheet.new(tray: Tray, user_id: Str, at: Moment) -> Sheet {
  Sheet { tray, status: :waiting, history: [Step { event: :handed_in(tray), user_id, at }] }
}

// A returned sheet gives up its tray, or a worker who had left would hold it for good.
pub fn Sheet.held_tray(self) -> TrayKey? {
  if @status is :returned | :withdrawn { none } else { @tray.identity() }
}

pub fn Sheet.has_been_accepted(self) -> Bool { @history.any(step => step.event is :accepted) }

pub fn Sheet.record(edit self, step: Step) {
  match step.event {
    :handed_in(tray) => {
      @tray = tray
      @status = :waiting
    }
    :returned(_) => @status = :returned
    :accepted => @status = :accepted
    :withdrawn => @status = :withdrawn
  }

  @history.push(step)
}
