// Every day that's on one of the lists, as a spreadsheet for inspectors.
import csv
import server/backend { Staff }
import server/http
import server/sheets
import server/verbs { Verbs }
import ../share/entries { Entry }
import ../share/weeks { Weekday }
import ./access
import ./case { CaseKey }
import ./mines
import ./reviews { Account, RecordedReview }
import ./state { State, database }

pub fn add_download(edit router: backend.Router) {
  router.read("GET /findings.csv", (staff: Staff, request: http.Request) => {
    database.read(request, db => sheets.download("findings.csv", sheet(staff, db)))
  })
}

const headings: List<Text> = [
  "Date", "Mine", "District", "Operator", "The mine says", "Contractors say", "Finding", "Stage",
  "Latest review", "Inspector", "Note", "Earlier finding",
]

fn sheet(staff: Staff, db: State) -> csv.Writer {
  var writer = csv.Writer.for_people(',')
  writer.write_row(headings)
  for key in access.all_cases(staff, db) {
    for row in rows_of(staff, db, key) { writer.write_row(row) }
  }

  writer
}

fn rows_of(staff: Staff, db: State, key: CaseKey) -> List<List<Text>> {
  (mine, days) = (mines.get(db, key.1), access.case_of(staff, db, key).days)
  (accounts, recorded) = (reviews.accounts(staff, db, key), reviews.recorded(staff, db, key))
  Weekday.all.filter(day => days[Int(day)].stage() is not :quiet).map(day => {
    found = days[Int(day)]
    review: read RecordedReview? = recorded.last_where(it => it.days.has(day))
    declared = accounts.first_where(it => it.kind is :operator).map(it => it.entries[Int(day)])
      else Entry {}
    work = accounts.filter_map(account => work_on(account, day))
    cells: List<Text> = [
      "{weeks.date_of(key.0, day)}",
      mine.details.name,
      mine.details.district,
      mine.operator,
      declared.describe(),
      work.join(" / "),
      found.finding?.label else "",
      found.stage().name.replace("_", " "),
      found.outcome?.label else "",
      review?.inspector else "",
      review?.remarks else "",
      found.earlier_finding?.label else "",
    ]
    cells
  })
}

fn work_on(account: Account, day: Weekday) -> Text? {
  if account.taken_back.has(day) { return "{account.company}: taken back" }
  entry = account.entries[Int(day)]
  if entry.work.is_empty() { none } else { "{account.company}: {entry.describe()}" }
}
