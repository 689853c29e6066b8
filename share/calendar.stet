// The hatchery goes by the date in Thailand, wherever the server or the reader is.
import time

// Thailand doesn't change its clocks.
const utc_offset = 7h

pub fn today(now: Moment) -> time.Date { time.date(now + utc_offset) }
