// The hatchery goes by the date in Thailand, wherever the server or the reader is.
import time

// The page formats times by the zone's name. Thailand doesn't change its clocks, so an offset will
// do for dates.
pub const time_zone = "Asia/Bangkok"
const utc_offset = 7h

pub fn today(now: Moment) -> time.Date { time.date(now + utc_offset) }

// How far back the results look.
pub table Period | days: Int? {
  month          | 30
  quarter        | 90
  year           | 365
  all_time       | none
}

// A period's days end with today. All time has no such list.
pub fn Period.dates(self, now: Moment) -> List<time.Date>? {
  claim every day: time.Date {
    @covers(day, now) == if result is some(dates) { dates.has(day) }
  }

  first = today(now).plus_days(1 - (try @days)) else panic("the clock says that it's the year 0")
  first.through(today(now))
}

// These numbers are copied from NOTES.md, so that a slip in those above can't change them.
pub spec fn Period.covers(self, day: time.Date, now: Moment) -> Bool {
  days_ago = time.date(now + 7h).day_number() - day.day_number()
  match self {
    :month => 0 <= days_ago < 30
    :quarter => 0 <= days_ago < 90
    :year => 0 <= days_ago < 365
    :all_time => true
  }
}
