// What the tests of several modules share.

import time { Date }

// Returns a day of 2026, given as in "03-15". March 1 is a Sunday.
pub fn day(month_and_day: Str) -> Date {
  Date.parse("2026-{month_and_day}") else panic("a test names a real day")
}
