// Today's date.
import time { Date }

// The date that a test's age goes by, in UTC. Read it once for a request, which may span midnight.
pub fn today() -> Date { time.date(Clock.now()) }

// Today's date in the time zone that's furthest ahead. Any later one is in the future everywhere.
pub fn latest_today() -> Date { time.date(Clock.now() + 14h) }
