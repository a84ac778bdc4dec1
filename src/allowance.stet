// How much one person may file in a day. No version is ever removed, so without a limit one
// account could fill the server for good.
import time

// It's more than anyone could file by hand.
pub const filings_per_day = 2_000

// How many versions someone filed on the last day that they filed any, in UTC.
pub data Tally { day: time.Date, count: Int }

pub fn used(tally: Tally?, now: Moment) -> Int {
  if tally is some(it) and it.day == time.date(now) { it.count } else { 0 }
}
