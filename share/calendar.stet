// The hatchery goes by the date in Thailand, wherever the server or the reader is.
import time

// Thailand doesn't change its clocks.
const utc_offset = 7h

pub fn today(now: Moment) -> time.Date { time.date(now + utc_offset) }

// How far back the results look.
pub table Period | days: Int? {
  month          | 30
  quarter        | 90
  year           | 365
  all_time       | none
}

// A period's days include today.
pub fn Period.first_day(self, now: Moment) -> time.Date? { today(now).plus_days(1 - (try @days)) }
