// Both sides' accounts in brief, for every mine in one week, or for one mine over many.
import fields
import time
import server/backend { Now, ServerZone, Staff }
import ../share/entries { Entries, Entry }
import ../share/findings { DayCases }
import ../share/register { MineDates }
import ../share/weeks { Week }
import ./access
import ./mines { ListedMine }
import ./standings { SignedCount }
import ./state { State }
import ./waiting { Awaited }

// How the operator's report stands.
pub table Filing | label: Str {
  complete       | "Reported"
  overdue        | "Overdue"
  not_due        | "Not due yet"
  not_asked      | "Not asked for"
}

// `work` has all the contractors' together.
pub data MineWeek {
  mine: ListedMine,
  week: Week,
  filing: Filing,
  declared: Entries,
  work: Entries,
  days: DayCases,
  waiting_on: List<Awaited>,
  reminded_on: time.Date?,
}

pub MineWeek is fields.Fields

fn mine_week(staff: Staff, db: State, mine: ListedMine, week: Week, today: time.Date) -> MineWeek {
  reports = access.reports_on(staff, db, (week, mine.id))
  declared = reports
      .first_where(((id, _)) => id == mine.details.operator_id)
      .map(((_, report)) => report.entries())
    else entries.blank_week()
  work = List.filled_by(7, day => {
    Entry { work: reports.flat_map(((_, report)) => report.entries()[day].work) }.tidied()
  })

  MineWeek {
    filing: filing_of(mine.details.dates(), week, declared, today),
    days: access.case_of(staff, db, (week, mine.id)).days,
    waiting_on: waiting.on(staff, db, (week, mine.id), today),
    reminded_on: access.reminded_on(staff, db, (week, mine.id)),
    mine,
    week,
    declared,
    work,
  }
}

fn filing_of(dates: MineDates, week: Week, declared: Entries, today: time.Date) -> Filing {
  if dates.days_in(week).is_empty() { return :not_asked }
  if dates.missing_days(week, declared).is_empty() { return :complete }
  if weeks.is_over(week, today) { :overdue } else { :not_due }
}

fn MineWeek.has_anything(self) -> Bool {
  blank = entries.blank_week()
  @filing is not :not_asked
    or @declared != blank
    or @work != blank
    or @days.any(day => day.stage() is not :quiet)
    or not @waiting_on.is_empty()
}

pub data WeekBoard { week: Week, today: time.Date, rows: List<MineWeek>, contractors: SignedCount }

// With no week chosen, this shows the latest that anyone has reported on.
export query one_week(
  staff: Staff,
  db: State,
  now: Now,
  zone: ServerZone,
  chosen: Week?,
) -> WeekBoard {
  today = zone.to_local(now).date
  week = chosen else access.latest_week(staff, db) else weeks.current(today)
  rows = mines.all(db).map(mine => mine_week(staff, db, mine, week, today))
  WeekBoard {
    week,
    today,
    rows: rows.filter(row => row.has_anything()),
    contractors: standings.count(standings.of_all(db, week, today)),
  }
}

// `earlier` is where the next page of weeks begins.
pub data MineRecord { mine: ListedMine, rows: List<MineWeek>, earlier: Week? }

const weeks_per_page = 13

export query one_mine(
  staff: Staff,
  db: State,
  now: Now,
  zone: ServerZone,
  mine_id: Text,
  from: Week?,
) -> MineRecord {
  (today, mine) = (zone.to_local(now).date, mines.find(db, mine_id))
  newest = from else weeks.current(today)
  rows =
    weeks.going_back(newest, weeks_per_page).map(week => mine_week(staff, db, mine, week, today))
  MineRecord {
    mine,
    rows: rows.filter(row => row.has_anything()),
    earlier: weeks.shift(newest, -weeks_per_page),
  }
}
