// Every day that's on one of the lists, as a spreadsheet for inspectors.
import csv
import server/backend { Staff }
import server/http
import server/sheets
import server/verbs { Verbs }
import ../share/entries { Entries, Entry }
import ../share/findings { DayCases }
import ../share/weeks { Week, Weekday }
import ./access
import ./case { CaseKey }
import ./companies
import ./mines { ListedMine }
import ./report { Report }
import ./reviews { RecordedReview }
import ./state { State, database }

pub fn add_download(edit router: backend.Router) {
  router.read("GET /findings.csv", (staff: Staff, request: http.Request) => {
    database.read(request, db => sheets.download("findings.csv", sheet(staff, db)))
  })
}

const headings: List<Text> = [
  "Date", "Mine", "District", "Operator", "The mine says", "Contractors say", "Finding", "Stage",
  "Latest review", "Inspector", "Note", "Earlier finding",
]

fn sheet(staff: Staff, db: State) -> csv.Writer {
  var writer = csv.Writer.for_people(',')
  writer.write_row(headings)
  for key in access.all_cases(staff, db) {
    listed = gather(staff, db, key)
    for day in Weekday.all {
      if listed.days[Int(day)].stage() is not :quiet { writer.write_row(listed.row_for(day)) }
    }
  }

  writer
}

// All that a mine's week needs for its rows.
data ListedWeek {
  week: Week,
  mine: ListedMine,
  days: DayCases,
  reports: List<NamedReport>,
  reviews: List<RecordedReview>,
}

data NamedReport { company: Text, report: Report, added_after_sign_off: Entries }

// The reports are in order of name, ignoring the capitals A to Z, as they are on the mine's week.
fn gather(staff: Staff, db: State, key: CaseKey) -> ListedWeek {
  (week, mine_id) = key
  var reports = access.reports_on(staff, db, key).map(((company_id, report)) => NamedReport {
    company: companies.name_of(db, company_id),
    added_after_sign_off: report.added_after_sign_off(),
    report,
  })

  reports.sort_by(it => it.company.lower_ascii())
  ListedWeek {
    week,
    mine: mines.get(db, mine_id),
    days: access.case_of(staff, db, key).days,
    reports,
    reviews: reviews.recorded(staff, db, key),
  }
}

// Returns a cell for each of the `headings`.
fn ListedWeek.row_for(self, day: Weekday) -> List<Text> {
  found = @days[Int(day)]
  review: read RecordedReview? = @reviews.last_where(it => it.days.has(day))
  [
    "{weeks.date_of(@week, day)}",
    @mine.details.name,
    @mine.details.district,
    @mine.operator,
    @declared_on(day).describe(),
    @reports.filter_map(it => it.work_on(day)).join(" / "),
    found.finding?.label else "",
    found.stage().name.replace("_", " "),
    found.outcome?.label else "",
    review?.inspector else "",
    review?.remarks else "",
    found.earlier_finding?.label else "",
  ]
}

// Only the operator's report gives a status.
fn ListedWeek.declared_on(self, day: Weekday) -> Entry {
  said = @reports.map(it => it.report.entries()[Int(day)])
  said.first_where(entry => entry.status is not none) else Entry {}
}

// Gives text such as "Haulco: Hauling", or none if the company has never reported work that day.
fn NamedReport.work_on(self, day: Weekday) -> Text? {
  if @report.days_taken_back().has(day) { return "{@company}: taken back" }
  entry = @report.entries()[Int(day)]
  if entry.work.is_empty() { return none }
  "{@company}: {entry.describe(added: @added_after_sign_off[Int(day)].work)}"
}
