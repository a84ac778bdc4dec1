fn date(year: Int, month: Int, day: Int) -> time.Date {
  time.Date.of(year, month, day) else panic("that isn't a date")
}

test "a week runs from Monday to Sunday, even across a new year" {
  week = current(each(date(2026, 12, 28), date(2027, 1, 3)))
  expect week == date(2026, 12, 28) and date_of(week, :sunday) == date(2027, 1, 3)
  expect not is_over(week, date(2027, 1, 3)) and is_over(week, date(2027, 1, 4))
}

test "weeks only begin on Mondays, and stop at the year 2000" {
  expect Week.of(date(2027, 1, 5)) is none
  expect going_back(date(2000, 1, 10), 4) == [date(2000, 1, 10), date(2000, 1, 3)]
}
