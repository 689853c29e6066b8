// Checks of what's typed in a form, beyond those that its type makes. Each refusal is shown at the
// field that's named.
import calls
import json { Json }
import time
import ../share/calendar
import ./spelling

// A sheet's date is `hatched_on`, and a repair's is `day`.
pub type DateField = hatched_on | day

// The date has to be from 2000 up to today, in Thailand.
pub fn check_date(date: time.Date, now: Moment, field: DateField) {
  if date > calendar.today(now) {
    // The build only lists a refusal for translation if it's written in the call.
    match field {
      :hatched_on => fail calls.invalid("The hatch date can't be after today.", field: field.name)
      :day => fail calls.invalid("The repair date can't be after today.", field: field.name)
    }
  }

  if date.year < 2000 {
    fail calls.invalid("That's too long ago. Check the year.", field: field.name)
  }
}

// A text's type only refuses a blank one. It can't refuse invisible characters too, since an older
// release may have saved those.
pub fn check_shows_something(text: Str, field: Str, refusal: Str) {
  if spelling.key(text).is_empty() { fail calls.invalid(refusal, field: field) }
}

// The message that follows this type's `where`, which code can only get by being refused. Make it
// a constant, so that it's worked out by the build.
pub fn refusal_of_blank<T: Json + Owned>() -> Text {
  _ = json.decode<T>(`""`) catch e { return "{e.reason}" }
  panic("this type takes a blank text")
}
