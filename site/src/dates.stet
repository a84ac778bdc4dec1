// How weeks and days are written.
import icons { Icon }
import locale
import time
import ../../share/register { MineDates }
import ../../share/weeks { Week, Weekday }
import ../../src/companies { EnteredDates }

// Gives text such as "Feb 22 – Feb 28, 2027".
pub fn week_text(week: Week) -> Text {
  "{locale.date(week, :month_and_day)} – {locale.date(weeks.date_of(week, :sunday))}"
}

pub fn days_text(days: [Weekday]) -> Text { days.map(day => day.short).join(", ") }

pub fn period_text(first_day: time.Date, last_day: time.Date?) -> Text {
  first = locale.date(first_day)
  if last_day is some(last) { "{first} to {locale.date(last)}" } else { "From {first}" }
}

// Says which weeks a contractor is asked to sign off.
pub fn asked_text(dates: EnteredDates) -> Text {
  period_text(dates.first_day else return "No dates, so nothing is asked for", dates.last_day)
}

// Gives a mine's first day if any of the week is before it, and its last if any is after it.
pub fn limits_text(mine: MineDates, week: Week) -> Text? {
  var limits = List<Text>()
  if week < mine.first_day { limits.push("First day: {locale.date(mine.first_day)}") }
  if mine.last_day is some(last_day) and last_day < weeks.date_of(week, :sunday) {
    limits.push("Last day: {locale.date(last_day)}")
  }

  if limits.is_empty() { none } else { limits.join(" · ") }
}

pub fn nickname(week: Week, today: time.Date) -> Text {
  match time.days_between(week, today) {
    0..=6 => "This week"
    7..=13 => "Last week"
    else => "Week {week.iso_week().1}"
  }
}

// The head of a day's column.
pub view DayHeading(week: Week, day: Weekday) {
  <span class="day-heading">{day.short}<small>"{weeks.date_of(week, day).day}"</small></span>
}

// Links to the weeks on either side, whose addresses are `base` and then their Mondays.
pub view WeekSwitcher(week: Week, today: time.Date, base: Href) {
  <nav class="week-switcher" aria-label="Week">
    if weeks.shift(week, -1) is some(previous) {
      <a class="button icon" href="{base}/{previous}" aria-label="Previous week">
        <Icon name={icons.chevron_left}/>
      </a>
    }
    <div class="titled">
      <strong>{week_text(week)}</strong>
      <small>{nickname(week, today)}</small>
    </div>
    if weeks.shift(week, 1) is some(next) and next <= today {
      <a class="button icon" href="{base}/{next}" aria-label="Next week">
        <Icon name={icons.chevron_right}/>
      </a>
    }
  </nav>
}
