// test/old_store.sh starts the built server on data that the release before really wrote.
import ../share/findings { Finding }
import ./reconcile
import ./report { Version }
import ./scenes/cast { new_year }
import ./scenes/steps { days }

type Company = ore | haul | drill
type Choice = Int where 0 <= it <= 3
data Filing { company: Company, letters: Text, second: Int }

const key: CaseKey = (new_year, "kestrel")

fn saved_days(db: State) -> List<DayCase> { unsealed.case_in(db.cases.get(key)).days }

fn filed(filings: [Filing]) -> State {
  var db = State {}
  for filing in filings {
    (company_id, at) = (filing.company.name, new_year.start_of_day() + 1s * filing.second)
    was = unsealed.report_in(db.reports.get((key.0, key.1, company_id)))
    entries = days(filing.letters.pad_end(7, '.'))
    now = was.with_version(Version { entries, note: "", author_id: "", at })
    db.reports.put((key.0, key.1, company_id), Private(company_id, now))
    reconcile.after_filing(edit db, key, was, now)
  }

  db
}

// Returns the days as they'd be if the release before had saved them, and this one had then
// started.
fn after_upgrade(filings: [Filing]) -> List<DayCase> {
  var db = filed(filings)
  as_saved = saved_days(db).map(day => DayCase { ..day, earlier_finding: none })
  db.cases.put(key, Private(inspectorate, Case { days: as_saved }))
  fill_in(edit db, key)
  saved_days(db)
}

fn drawn_filings(drawn: [(Company, Choice, Choice)], per_second: Int) -> List<Filing> {
  List.filled_by(drawn.size, i => {
    (company, monday, tuesday) = drawn[i]
    choices = if company is :ore { "IMW." } else { "hrd." }
    letters = "{choices[monday..monday + 1]}{choices[tuesday..tuesday + 1]}"
    Filing { company, letters, second: i / per_second }
  })
}

test "an old week gets the earlier findings that a new one would have" (
  drawn: List<(Company, Choice, Choice)>,
) {
  filings = drawn_filings(drawn, 1)
  expect after_upgrade(filings) == saved_days(filed(filings))
}

test "versions that have the same time hide no contradiction" (
  drawn: List<(Company, Choice, Choice)>,
) {
  filings = drawn_filings(drawn, each(2, 3, 1_000))
  upgraded = after_upgrade(filings)
  for i, day in saved_days(filed(filings)) {
    expect findings.severity(upgraded[i].earlier_finding) >= findings.severity(day.earlier_finding)
  }
}

fn earlier_on_monday(filings: [(Company, Str, Int)]) -> Finding? {
  after_upgrade(filings.map(((company, letters, second)) => Filing {
    company,
    letters,
    second,
  }))[0].earlier_finding
}

test "versions that have the same time make up no contradiction on a day that was never amended" {
  expect earlier_on_monday([(:ore, "I", 0), (:ore, "W", 0), (:haul, "h", 0)]) is none
}

test "a version stood when it was filed, even if the next has an earlier time" {
  expect earlier_on_monday([(:haul, "h", 500), (:ore, "I", 600), (:ore, "W", 0)])
    == :work_while_idle
}
