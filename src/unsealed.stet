// Reads private rows, whoever they belong to. The claim in main.stet says who may call these.
import server/private_rows { Private }
import ./case { Case, CaseKey }
import ./report { Report, ReportKey }
import ./state { ReportTable, State }

pub fn open<T: Copy + Owned>(stored: Private<T>) -> T {
  stored.read(private_rows.read_as(stored.owner)) else panic("that's its owner")
}

// A report that hasn't been filed has no versions.
pub fn report_in(stored: Private<Report>?) -> Report { stored.map(row => open(row)) else Report {} }

// A week with nothing to review has no saved case.
pub fn case_in(stored: Private<Case>?) -> Case { stored.map(row => open(row)) else Case {} }

// These are how a claim reads the same.
pub spec fn report_at(db: State, key: ReportKey) -> Report { report_in(db.reports.row(key)) }
pub spec fn case_at(db: State, key: CaseKey) -> Case { case_in(db.cases.row(key)) }

pub fn reports_on(reports: ReportTable, key: CaseKey) -> List<Report> {
  // The code and the rules both call this, so only these claims would notice another mine's or
  // another week's report among them, or one that's left out.
  claim every report in result {
    any at: ReportKey {
      at.0 == key.0 and at.1 == key.1 and reports.row(at) is some(row) and open(row) == report
    }
  }

  claim every company_id: Text {
    if reports.row((key.0, key.1, company_id)) is some(row) { result.has(open(row)) }
  }

  reports.all().under(key).values().map(row => open(row))
}
