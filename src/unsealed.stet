// Reads private rows, whoever they belong to. The claim in main.stet says who may call these.
import server/private_rows { Private }
import ./case { Case, CaseKey }
import ./report { Report }
import ./state { ReportTable }

pub fn open<T: Copy + Owned>(stored: Private<T>) -> T {
  stored.read(private_rows.read_as(stored.owner)) else panic("that's its owner")
}

// A report that hasn't been filed has no versions.
pub fn report_in(stored: Private<Report>?) -> Report { stored.map(row => open(row)) else Report {} }

// A week with nothing to review has no saved case.
pub fn case_in(stored: Private<Case>?) -> Case { stored.map(row => open(row)) else Case {} }

pub fn reports_on(reports: ReportTable, key: CaseKey) -> List<Report> {
  reports.all().under(key).values().map(row => open(row))
}
