// The date that technicians' records are checked against.
import time { Date }

// Today's date in the time zone that's furthest ahead. Any later one is in the future everywhere.
pub fn latest_today() -> Date { time.date(Clock.now() + 14h) }
