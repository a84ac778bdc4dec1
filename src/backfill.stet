// Gives their earlier findings to the weeks that were saved before those were kept.
import server/private_rows { Private }
import server/rules as store_rules
import ../share/entries { Entry }
import ../share/findings { DayCase }
import ./case { Case, CaseKey, inspectorate }
import ./comparison
import ./report { Report }
import ./state { State, database }
import ./unsealed

// This runs just once, since a filing knows which version came first, and times only suggest it. If
// it's cut short, the next start does it again.
pub fn run_once() {
  if database.state().has_earlier_findings { return }
  for key in database.state().cases.all().keys() {
    database.change(store_rules.no_caller(), (db, _) => fill_in(edit db, key))
  }

  database.change(store_rules.no_caller(), (db, _) => { db.has_earlier_findings = true })
}

// This reads every company's reports, so it returns nothing and only writes to the case.
pub fn fill_in(edit db: State, key: CaseKey) fails nothing {
  saved = unsealed.case_in(db.cases.get(key))
  reports = unsealed.reports_on(db.reports, key)
  updated = Case { days: List.filled_by(7, day => with_history(saved.days[day], reports, day)) }
  if updated != saved { db.cases.put(key, Private(inspectorate, updated)) }
}

fn with_history(saved: DayCase, reports: [Report], day: Int) -> DayCase {
  // No contradiction ever went without this mark, whatever the times say.
  if not saved.had_finding_amended { return saved }

  said = reports.flat_map(report => statements(report, day))
  work = said.filter(it => not it.entry.work.is_empty())
  found = said.filter(it => it.entry.status is not none).flat_map(declared => {
    work
      .filter(it => it.overlaps(declared))
      .filter_map(it => comparison.compare([copy declared.entry, copy it.entry]))
  })

  saved.having_had(found.max_by(it => findings.severity(it)))
}

// What a version said about one day, and for how long it stood.
data Statement { entry: Entry, since: Moment, until: Moment? }

fn statements(report: Report, day: Int) -> List<Statement> {
  List.filled_by(report.versions.size, i => {
    version = report.versions[i]

    // The clock may have been set back before the next version.
    until = report.versions.get(i + 1).map(next => max(next.at, version.at))
    Statement { entry: version.entries[day], since: version.at, until }
  })
}

// Of two versions that have the same time, either may have come first. So that counts.
fn Statement.overlaps(self, other: Statement) -> Bool {
  @since <= (other.until else @since) and other.since <= (@until else other.since)
}
