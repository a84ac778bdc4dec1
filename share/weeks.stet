// Reports go by weeks, which run from Monday to Sunday.
import time

pub type Day = time.Date where 2000 <= it.year <= 2999, "Choose a date from the year 2000 on."

// A week goes by its Monday.
pub type Week = time.Date
  where 2000 <= it.year <= 2999 and it.weekday() == 1, "Choose a Monday from the year 2000 on."

pub table Weekday | short: Str | long: Str {
  monday          | "Mon"      | "Monday"
  tuesday         | "Tue"      | "Tuesday"
  wednesday       | "Wed"      | "Wednesday"
  thursday        | "Thu"      | "Thursday"
  friday          | "Fri"      | "Friday"
  saturday        | "Sat"      | "Saturday"
  sunday          | "Sun"      | "Sunday"
}

pub fn date_of(week: Week, day: Weekday) -> time.Date {
  claim result.day_number() == week.day_number() + Int(day)

  week.plus_days(Int(day)) else panic("a week is far from the calendar's end")
}

// Returns the week that's `count` later, or earlier if that's negative.
pub fn shift(week: Week, count: Int) -> Week? { Week.of(try week.plus_days(7 * count)) }

// A week's reports are due once it has ended.
pub fn is_over(week: Week, today: time.Date) -> Bool { date_of(week, :sunday) < today }

pub fn current(today: time.Date) -> Week {
  Week.of(today.monday()) else panic("the clock is centuries out")
}

// Returns up to `count` weeks, going back from `newest`.
pub fn going_back(newest: Week, count: Size) -> List<Week> {
  var found = List<Week>()
  for back in 0..count { found.push(shift(newest, -back) else break) }
  found
}

// Returns each week from today's back to that of `first_day`.
pub fn since(first_day: Day, today: time.Date) -> List<Week> {
  going_back(current(today), max(0, time.days_between(first_day.monday(), today.monday()) / 7 + 1))
}
