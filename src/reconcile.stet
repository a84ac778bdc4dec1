// Keeps each case in step with the reports.
import server/private_rows { Private }
import ./case { CaseKey, inspectorate }
import ./report { Report }
import ./rules
import ./state { State }
import ./unsealed

// This reads every company's reports on a reporter's behalf. So it returns nothing, never refuses,
// and only writes to a table that's private to the inspectorate.
pub fn after_filing(edit db: State, key: CaseKey, was: Report, now: Report) fails nothing {
  // `State.rules` is proved from these.
  claim keeps_case_rules(old db, db, key, was, now)
  claim if db.cases.row(key) is some(row) { row.owner == inspectorate }
  claim db.cases.differs_only_at(old db.cases, key)
  claim identical(db, State { ..old db, cases: db.cases })

  reports = unsealed.reports_on(db.reports, key)
  updated = unsealed.case_in(db.cases.get(key)).after_filing(was.entries(), now.entries(), reports)
  spec saved = updated
  if updated.is_quiet() {
    db.cases.remove(key)
  } else {
    db.cases.put(key, Private(inspectorate, updated))
  }

  // These lead the prover to the first claim, which reads the case back.
  prove unsealed.case_at(db, key) == saved
  prove rules.case_matches_reports(db, key)
}

// Whether the case has followed one of its reports from `was` to `now`, as the rules ask.
pub spec fn keeps_case_rules(
  before: State,
  after: State,
  key: CaseKey,
  was: Report,
  now: Report,
) -> Bool {
  (earlier, later) = (unsealed.case_at(before, key), unsealed.case_at(after, key))
  rules.case_matches_reports(after, key)
    and rules.reopens_changed_days(was, now, later)
    and rules.reopens_no_others(earlier, later, was.entries(), now.entries())
    and rules.traces_amended_findings(earlier, later, was.entries(), now.entries())
    and rules.keeps_traces(earlier, later)
    and rules.keeps_contradictions(earlier, later)
    and rules.keeps_outcomes(earlier, later)
}
