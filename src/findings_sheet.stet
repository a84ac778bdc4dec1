// Every day that's on one of the lists, as a spreadsheet for inspectors.
import csv
import server/backend { Staff }
import server/http
import server/sheets
import server/verbs { Verbs }
import ../share/entries { Entries, Entry }
import ../share/weeks { Weekday }
import ./access
import ./case { CaseKey }
import ./companies
import ./mines
import ./report { Report }
import ./reviews { RecordedReview }
import ./state { State, database }

pub fn add_download(edit router: backend.Router) {
  router.read("GET /findings.csv", (staff: Staff, request: http.Request) => {
    database.read(request, db => sheets.download("findings.csv", sheet(staff, db)))
  })
}

const headings: List<Text> = [
  "Date", "Mine", "District", "Operator", "The mine says", "Contractors say", "Finding", "Stage",
  "Latest review", "Inspector", "Note", "Earlier finding",
]

fn sheet(staff: Staff, db: State) -> csv.Writer {
  var writer = csv.Writer.for_people(',')
  writer.write_row(headings)
  for key in access.all_cases(staff, db) {
    for row in rows_of(staff, db, key) { writer.write_row(row) }
  }

  writer
}

fn rows_of(staff: Staff, db: State, key: CaseKey) -> List<List<Text>> {
  (mine, days) = (mines.get(db, key.1), access.case_of(staff, db, key).days)
  recorded = reviews.recorded(staff, db, key)
  reports = access.reports_on(staff, db, key)
    .map(
      ((company_id, report)) => (
        companies.name_of(db, company_id),
        report,
        report.added_after_sign_off(),
      )
    )
    .sorted_by(((company, _, _)) => company.lower_ascii())
  Weekday.all.filter(day => days[Int(day)].stage() is not :quiet).map(day => {
    found = days[Int(day)]
    review: read RecordedReview? = recorded.last_where(it => it.days.has(day))
    said = reports.map(((_, report, _)) => report.entries()[Int(day)])
    declared = said.first_where(entry => entry.status is not none) else Entry {}
    work = reports.filter_map(
      ((company, report, added)) => work_on(report, added, day).map(done => "{company}: {done}")
    )
    cells: List<Text> = [
      "{weeks.date_of(key.0, day)}",
      mine.details.name,
      mine.details.district,
      mine.operator,
      declared.describe(),
      work.join(" / "),
      found.finding?.label else "",
      found.stage().name.replace("_", " "),
      found.outcome?.label else "",
      review?.inspector else "",
      review?.remarks else "",
      found.earlier_finding?.label else "",
    ]
    cells
  })
}

fn work_on(report: Report, added: Entries, day: Weekday) -> Text? {
  if report.days_taken_back().has(day) { return "taken back" }
  entry = report.entries()[Int(day)]
  if entry.work.is_empty() { none } else { entry.describe(added: added[Int(day)].work) }
}
