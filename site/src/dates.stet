// How weeks and days are written.
import locale
import time
import ../../share/weeks { Week, Weekday }

// Gives text such as "Feb 22 – Feb 28, 2027".
pub fn week_text(week: Week) -> Text {
  "{locale.date(week, :month_and_day)} – {locale.date(weeks.date_of(week, :sunday))}"
}

pub fn nickname(week: Week, today: time.Date) -> Str? {
  match time.days_between(week, today) {
    0..=6 => "This week"
    7..=13 => "Last week"
    else => none
  }
}

// The head of a day's column.
pub view DayHeading(week: Week, day: Weekday) {
  <span class="day-heading">{day.short}<small>"{weeks.date_of(week, day).day}"</small></span>
}
