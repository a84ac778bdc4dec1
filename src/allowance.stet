// How much one person may file in a day. No version is ever removed, so without a limit one
// account could fill the server for good.
import calls
import time

// It's more than anyone could file by hand.
pub const filings_per_day = 2_000

// How many versions and sign-offs someone filed on the last day that they filed any, in UTC.
pub data Tally { day: time.Date, count: Int }

pub fn used(tally: Tally?, now: Moment) -> Int {
  if tally is some(it) and it.day == time.date(now) { it.count } else { 0 }
}

pub fn after_filing(tally: Tally?, now: Moment) -> Tally {
  count = used(tally, now)
  if count >= filings_per_day {
    fail calls.invalid(
      "You've filed {filings_per_day.with_commas()} times in a day. Carry on tomorrow."
    )
  }

  Tally { day: time.date(now), count: count + 1 }
}
