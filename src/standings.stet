// How each of a contractor's weeks stands, and whether it's due.
import fields
import time
import ../share/weeks { Week, Weekday }
import ./sign_off { Signed }
import ./state { State }

pub table Standing | label: Str               | is_signed_off: Bool {
  signed_off       | "Signed off"             | true
  no_work          | "No work"                | true
  changed          | "Changed since sign-off" | false
  not_asked        | "Not asked for"          | false
  not_due          | "Not due yet"            | false
  overdue          | "Overdue"                | false
}

table standing_of(signed: Signed?, is_asked: Bool, is_over: Bool) -> Standing {
  some(:with_work)     | _     | _     => :signed_off
  some(:no_work)       | _     | _     => :no_work
  some(:changed_since) | _     | _     => :changed
  none                 | false | _     => :not_asked
  none                 | true  | false => :not_due
  none                 | true  | true  => :overdue
}

pub data WeekStatus { standing: Standing, is_asked: Bool, is_due: Bool }

pub fn of(db: State, company_id: Str, week: Week, today: time.Date) -> WeekStatus {
  spec stands = db.signed_weeks.row((company_id, week)) is some(:with_work | :no_work)
  spec has_ended = week.day_number() + 7 <= today.day_number()
  claim result.standing.is_signed_off == stands
  claim result.is_asked == (db.contractor_dates.row(company_id)?.asks_for(week) == true)
  claim result.is_due == (result.is_asked and has_ended and not stands)

  is_asked = db.contractor_dates.get(company_id)?.asks_for(week) == true
  is_over = weeks.is_over(week, today)
  standing = standing_of(db.signed_weeks.get((company_id, week)), is_asked, is_over)
  WeekStatus { standing, is_asked, is_due: is_asked and is_over and not standing.is_signed_off }
}

// These go back from today's week.
pub fn asked_weeks(db: State, company_id: Str, today: time.Date) -> List<Week> {
  dates = db.contractor_dates.get(company_id) else return []
  weeks.since(dates.first_day, today).filter(week => dates.asks_for(week))
}

pub fn due_weeks(db: State, company_id: Str, today: time.Date) -> List<Week> {
  // The proof in privacy.stet can follow a table through `map`, but not through `filter`.
  asked_weeks(db, company_id, today)
    .map(week => (week, of(db, company_id, week, today).is_due))
    .filter(((_, is_due)) => is_due)
    .map(((week, _)) => week)
}

pub data ContractorRow { key id: Text, name: Text, status: WeekStatus }

pub ContractorRow is fields.Fields

// Returns every contractor, in order of name.
pub fn of_all(db: State, week: Week, today: time.Date) -> List<ContractorRow> {
  db.companies
    .all_by(it => it.name)
    .to_list()
    .filter(((_, company)) => company.kind is :contractor)
    .map(((id, company)) => ContractorRow {
      id,
      name: company.name,
      status: of(db, id, week, today),
    })
}

// How many contractors a week is asked of, and how many of those have a sign-off standing.
pub data SignedCount { asked: Int, signed: Int }

pub fn count(rows: [ContractorRow]) -> SignedCount {
  SignedCount {
    asked: rows.count(row => row.status.is_asked),
    signed: rows.count(row => row.status.is_asked and row.status.standing.is_signed_off),
  }
}
