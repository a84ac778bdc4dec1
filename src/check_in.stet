// A reporter's first screen: what their company has filed lately, and what's still due.
import time
import server/backend { Now, ServerZone, User }
import ../share/entries { Entries }
import ../share/register { CompanyKind, MineDates }
import ../share/weeks { Week }
import ./access { Reporter }
import ./companies
import ./standings { WeekStatus }
import ./state { Mine, State }

pub data MineChoice { key id: Text, name: Text, district: Text, dates: MineDates }

pub data OwnRow { mine: MineChoice, entries: Entries, version_count: Int, missing_days: Int }

// Only a contractor's week has a `status`.
pub data OwnWeek { key week: Week, rows: List<OwnRow>, status: WeekStatus? }
pub data DueReport { week: Week, mine: MineChoice }

// `due` has the newest few of the `due_count` reports that are due from an operator, and
// `due_weeks` has all that a contractor has to sign off. Each list of weeks has the newest first,
// and `earlier` is where the next page of `weeks` begins.
pub data CheckIn {
  company: Text,
  kind: CompanyKind,
  today: time.Date,
  mines: List<MineChoice>,
  due: List<DueReport>,
  due_count: Int,
  due_weeks: List<Week>,
  weeks: List<OwnWeek>,
  earlier: Week?,
}

const weeks_per_page = 4
const due_reports_shown = 6

export query overview(user: User, db: State, now: Now, zone: ServerZone, from: Week?) -> CheckIn {
  reporter = access.reporter(db, user)
  (today, mines) = (zone.to_local(now).date, reporter.mines(db))
  newest = if from is some(week) and week <= today { week } else { weeks.current(today) }
  due = due_reports(db, reporter, mines, today)
  CheckIn {
    company: companies.name_of(db, reporter.company_id),
    kind: reporter.kind,
    today,
    mines: mines.map(((id, mine)) => choice(id, mine)),
    due: due[..min(due.size, due_reports_shown)],
    due_count: due.size,
    due_weeks: standings.due_weeks(db, reporter.company_id, today),
    weeks: weeks.going_back(newest, weeks_per_page)
      .map(week => own_week(db, reporter, mines, week, today)),
    earlier: weeks.shift(newest, -weeks_per_page),
  }
}

fn choice(id: Str, mine: Mine) -> MineChoice {
  MineChoice { id, name: mine.name, district: mine.district, dates: mine.dates() }
}

// A week lists the reports that were filed, and those that are asked for.
pub fn own_week(
  db: State,
  reporter: Reporter,
  mines: [(Text, Mine)],
  week: Week,
  today: time.Date,
) -> OwnWeek {
  rows = mines.map(((id, mine)) => own_row(db, reporter, id, mine, week))
  OwnWeek {
    week,
    rows: rows.filter(row => row.version_count > 0 or row.missing_days > 0),
    status: if reporter.kind is :contractor {
      standings.of(db, reporter.company_id, week, today)
    } else {
      none
    },
  }
}

fn own_row(db: State, reporter: Reporter, mine_id: Str, mine: Mine, week: Week) -> OwnRow {
  report = reporter.report(db, week, mine_id)
  OwnRow {
    mine: choice(mine_id, mine),
    entries: report.entries(),
    version_count: report.versions.size,
    missing_days: match reporter.kind {
      :operator => mine.dates().missing_days(week, report.entries()).size
      :contractor => 0
    },
  }
}

// No report is ever due from a contractor, since nobody else knows where it has been. The reports
// are read outside the loops, since the proof in privacy.stet can't follow a table through one.
pub fn due_reports(
  db: State,
  reporter: Reporter,
  mines: [(Text, Mine)],
  today: time.Date,
) -> List<DueReport> {
  if reporter.kind is :contractor { return [] }
  ended = ended_weeks(mines, today)
  missing =
    ended.map(((at, week)) => own_row(db, reporter, mines[at].0, mines[at].1, week).missing_days)
  incomplete_weeks(mines, ended, missing)
}

// `missing` has a count of days for each of the weeks that have `ended`. The newest comes first.
fn incomplete_weeks(
  mines: [(Text, Mine)],
  ended: [(Int, Week)],
  missing: [Int],
) -> List<DueReport> {
  var due = List<DueReport>()
  for i, (at, week) in ended {
    if missing[i] > 0 {
      due.push(DueReport { week, mine: choice(mines[at].0, mines[at].1) })
    }
  }

  due.sorted_by(report => -report.week.day_number())
}

// Pairs each mine's place in the list with each week that has ended since its first day.
fn ended_weeks(mines: [(Text, Mine)], today: time.Date) -> List<(Int, Week)> {
  var ended = List<(Int, Week)>()
  for at, (_, mine) in mines {
    for week in weeks.since(mine.first_day, today) {
      if weeks.is_over(week, today) { ended.push((at, week)) }
    }
  }

  ended
}
