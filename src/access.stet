// Who may see what. Queries and mutations get their private rows from here, and don't test the user
// themselves.
import calls
import time
import server/backend { Staff, User }
import server/private_rows { Private, Reader }
import ../share/findings { Conflict, Shelf }
import ../share/register { CompanyKind }
import ../share/weeks { Week }
import ./case { Case, CaseKey }
import ./report { Report, ReportKey }
import ./roles { Role }
import ./rules
import ./sign_off { SignOff, SignOffKey }
import ./state { Mine, State }
import ./unsealed

// ## Reporters

// Someone who reports for a company. Only this module can make one.
pub check Reporter { reader: Reader, pub readonly company_id: Text, pub readonly kind: CompanyKind }

pub fn reporter(db: State, user: User) -> Reporter {
  claim if succeeds {
    db.employers.row(user.id) == result.company_id and result.reader.owner == result.company_id
  }

  if user.role >= Role.inspector.rank() {
    fail calls.forbidden("Only a company's own people can open or file its reports.")
  }

  company_id = db.employers.get(user.id)
    else fail calls.forbidden("Your account isn't linked to a company yet.")
  company = db.companies.get(company_id) else panic("a company stays in the register")
  Reporter { reader: private_rows.read_as(company_id), company_id, kind: company.kind }
}

pub fn contractor(db: State, user: User) -> Reporter {
  claim succeeds
    == (user.role < Role.inspector.rank()
      and db.employers.row(user.id) is some(company_id)
      and db.companies.row(company_id)?.kind == :contractor)

  found = reporter(db, user)
  if found.kind is not :contractor {
    fail calls.forbidden("Only a contractor signs off its weeks.")
  }

  found
}

// A contractor may have worked at any mine, but an operator only reports on its own.
fn Reporter.reports_on(self, mine: Mine) -> Bool {
  @kind is :contractor or mine.operator_id == @company_id
}

pub fn Reporter.mine(self, db: State, id: Str) -> Mine {
  if db.mines.get(id) is some(mine) and @reports_on(mine) { return mine }
  fail calls.not_found("That isn't a mine that you report on.")
}

// The mines that they may report on, by id and in order of name.
pub fn Reporter.mines(self, db: State) -> List<(Text, Mine)> {
  db.mines.all_by(it => it.name).to_list().filter(((_, mine)) => @reports_on(mine))
}

// Their company's report, which has no versions if it hasn't been filed.
pub fn Reporter.report(self, db: State, week: Week, mine_id: Str) -> Report {
  claim identical(result, unsealed.report_in(db.reports.row((week, mine_id, @company_id))))

  stored = db.reports.get((week, mine_id, @company_id)) else return Report {}
  stored.read(@reader) else panic("a report belongs to the company in its key")
}

// Every report that their company has filed for a week, by the mine's id.
pub fn Reporter.reports_in(self, db: State, week: Week) -> List<(Text, Report)> {
  claim every (mine_id, report) in result {
    report == unsealed.report_in(db.reports.row((week, mine_id, @company_id)))
  }

  claim every mine_id: Text {
    report = unsealed.report_in(db.reports.row((week, mine_id, @company_id)))
    if db.mines.row(mine_id) is not none and not report.versions.is_empty() {
      result.has((mine_id, report))
    }
  }

  db.mines.all()
    .keys()
    .map(mine_id => (mine_id, @report(db, week, mine_id)))
    .filter(((_, report)) => not report.versions.is_empty())
}

// Their company's sign-offs of a week, oldest first. This and `reports_in` fetch each row by its
// key, since the proofs in privacy.stet can't follow a walk through other companies' rows.
pub fn Reporter.sign_offs(self, db: State, week: Week) -> List<SignOff> {
  numbers = List.filled_by(db.sign_off_count(@company_id, week), number => number)
  numbers.map(number => {
    stored = db.sign_offs.get((@company_id, week, number)) else panic("they're numbered in order")
    copy stored.read(@reader) else panic("a sign-off belongs to the company in its key")
  })
}

// ## Inspectors
// The server only supplies a `Staff` for an inspector or an admin, who may read everything.

pub fn inspect<T: Copy + Owned>(_: Staff, stored: Private<T>) -> T { unsealed.open(stored) }

pub fn all_cases(_: Staff, db: State) -> List<CaseKey> { db.cases.all().keys() }

// Returns the cases on a list, oldest first.
pub fn cases_on(_: Staff, db: State, shelf: Shelf) -> List<CaseKey> {
  claim every key: CaseKey {
    result.has(key) == unsealed.case_in(db.cases.row(key)).is_on(shelf)
  }

  db.cases.all_with_key(it => it.shelf, shelf.name).keys()
}

pub fn case_of(staff: Staff, db: State, key: CaseKey) -> Case {
  claim identical(result, unsealed.case_in(db.cases.row(key)))

  db.cases.get(key).map(stored => inspect(staff, stored)) else Case {}
}

// Every company's report on a mine for a week, by the company's id.
pub fn reports_on(staff: Staff, db: State, key: CaseKey) -> List<(Text, Report)> {
  claim every (company_id, report) in result {
    db.reports.row((key.0, key.1, company_id)) is some(row) and unsealed.open(row) == report
  }

  claim every company_id: Text {
    if db.reports.row((key.0, key.1, company_id)) is some(row) {
      result.has((company_id, unsealed.open(row)))
    }
  }

  rows = db.reports.all().under(key).to_list()
  prove every (at, stored) in rows {
    at == (key.0, key.1, at.2) and identical(db.reports.row(at), some(stored))
  }

  prove every company_id: Text {
    if db.reports.row((key.0, key.1, company_id)) is not none {
      rows.map(row => row.0).has((key.0, key.1, company_id))
    }
  }

  rows.map(((at, stored)) => (at.2, inspect(staff, stored)))
}

// The ids of the companies that have a report on a mine for a week.
pub fn companies_on(_: Staff, db: State, key: CaseKey) -> List<Text> {
  db.reports.all().under(key).keys().map(at => at.2)
}

pub fn report_at(staff: Staff, db: State, key: ReportKey) -> Report {
  claim identical(result, unsealed.report_in(db.reports.row(key)))

  db.reports.get(key).map(stored => inspect(staff, stored)) else Report {}
}

// Every report that a company has filed, at any mine and for any week.
pub fn reports_by(_: Staff, db: State, company_id: Str) -> List<ReportKey> {
  db.reports.all_by(it => it.mine).under(company_id).keys()
}

// A contractor's sign-offs of a week, oldest first.
pub fn sign_offs(staff: Staff, db: State, company_id: Str, week: Week) -> List<SignOff> {
  claim every found in result {
    any at: SignOffKey {
      at.0 == company_id
        and at.1 == week
        and db.sign_offs.row(at) is some(row)
        and unsealed.open(row) == found
    }
  }

  claim every number: Int {
    if db.sign_offs.row((company_id, week, number)) is some(row) { result.has(unsealed.open(row)) }
  }

  db.sign_offs.all().under((company_id, week)).values().map(stored => inspect(staff, stored))
}

// Nobody reviews a mine's week for which they filed a version, or signed off for a contractor that
// has a report on it, whatever their role is now.
pub fn conflict(staff: Staff, db: State, user_id: Str, key: CaseKey) -> Conflict? {
  claim (result is none)
    == not (rules.has_filed(db, user_id, key) or rules.has_signed_off(db, user_id, key))

  reports = reports_on(staff, db, key)
  if reports.any(((_, report)) => report.versions.any(version => version.author_id == user_id)) {
    return :filed
  }

  has_signed_off = reports.any(((company_id, _)) => {
    sign_offs(staff, db, company_id, key.0).any(sign_off => sign_off.signer_id == user_id)
  })

  if has_signed_off { :signed_off } else { none }
}

// The day of the latest reminder for a mine's week.
pub fn reminded_on(_: Staff, db: State, key: CaseKey) -> time.Date? {
  db.reminders.all().under(key).reversed().limit(1).keys().first().map(at => at.2)
}

pub fn latest_week(_: Staff, db: State) -> Week? {
  db.reports.all().reversed().limit(1).keys().first().map(key => key.0)
}
