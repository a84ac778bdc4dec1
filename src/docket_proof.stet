// Proves that work which a mine hasn't owned up to reaches the inspectors' list, all the way from
// the saved reports. Nothing calls this code.
import extra/data_table { Query }
import server/backend { Staff }
import ../share/entries { Entry }
import ../share/weeks { Weekday }
import ./case
import ./case { CaseKey }
import ./docket
import ./rules
import ./state { State }
import ./unsealed

spec fn said(db: State, key: CaseKey, day: Weekday, company_id: Text) -> Entry {
  unsealed.report_in(db.reports.row((key.0, key.1, company_id))).entries()[Int(day)]
}

// The mine may have said that it was idle or under maintenance, or nothing at all. This spells out
// what upkeep is, so that a slip in the table of work can't change the rule along with the code.
spec fn did_undeclared_work(db: State, key: CaseKey, day: Weekday, contractor_id: Text) -> Bool {
  any work in said(db, key, day, contractor_id).work {
    every company_id: Text {
      status = said(db, key, day, company_id).status
      status != :working
        and (status != :maintenance or work is not :repairs | :pumping | :surveying)
    }
  }
}

// Its week is on the list to review, unless that day has been reviewed and not reopened since.
pub proof fn undeclared_work_is_listed(
  staff: Staff,
  db: State,
  query: Query,
  key: CaseKey,
  day: Weekday,
  contractor_id: Text,
) {
  require rules.case_matches_reports(db, key)  // `State.invariants` keeps this true.
  require did_undeclared_work(db, key, day, contractor_id) and query.search_words().is_empty()

  spec saved = unsealed.case_in(db.cases.row(key)).days[Int(day)]
  spec is_reviewed = saved.outcome is not none and not saved.is_reopened
  claim if docket.matching(staff, db, :to_review, query) returns listed {
    is_reviewed or any row in listed { row.0 == key.0 and row.1.id == key.1 }
  }

  spec reports = unsealed.reports_on(db.reports, key)
  prove reports.has(unsealed.report_in(db.reports.row((key.0, key.1, contractor_id))))
  prove every report in reports {
    any company_id: Text { report.entries()[Int(day)] == said(db, key, day, company_id) }
  }

  prove case.finding_on(reports, Int(day)) is not none
  prove saved.finding is not none
}
