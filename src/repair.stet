// A repair of an incubator, as it's saved. How one may change is in state.stet.
import time

pub type RepairNote = Text
  where not it.is_blank() and it.char_count() <= 200, "Say what was done, in up to 200 characters."

// Who did something, and when.
pub data Signature { user_id: Text, at: Moment }

// It's in force until it's cancelled.
pub data Repair {
  incubator_id: Text,
  day: time.Date,
  note: RepairNote,
  recorded: Signature,
  cancelled: Signature? = none,
}
