// The tests behind the rules about reports, sign-offs, cases and reminders in `State.rules`.
import unicode
import ../share/entries { Entries }
import ../share/findings { DayCase, Finding }
import ../share/weeks { Week, Weekday }
import ./case { Case, CaseKey, Review, ReviewKey }
import ./report { Report, ReportKey }
import ./sign_off { SignOffKey }
import ./state { State }
import ./unsealed

// Whether the report has gained one version, and kept all the others as they were.
pub fn adds_a_version(was: Report, now: Report) -> Bool {
  now.versions.size == was.versions.size + 1 and now.versions[..was.versions.size] == was.versions
}

pub fn may_file(db: State, user_id: Str, key: ReportKey, report: Report) -> Bool {
  (_, mine_id, company_id) = key
  company = db.companies.get(company_id) else return false
  mine = db.mines.get(mine_id) else return false

  db.employers.get(user_id) == company_id
    and report.versions.last()?.author_id == user_id
    and (company.kind is :contractor or mine.operator_id == company_id)
    and report.entries().all(entry => entry.suits(company.kind))
}

// Whether an operator's report says what it did before, on each day that's outside the mine's
// dates.
pub fn keeps_outside_days(db: State, key: ReportKey, was: Report, now: Report) -> Bool {
  (week, mine_id, company_id) = key
  if db.companies.get(company_id)?.kind == :contractor { return true }
  mine = db.mines.get(mine_id) else return false
  Weekday.all.all(day => {
    date = weeks.date_of(week, day)
    is_outside = date < mine.first_day or (mine.last_day is some(last_day) and last_day < date)
    not is_outside or was.entries()[Int(day)] == now.entries()[Int(day)]
  })
}

// A rule doesn't know the server's time zone, so this goes by the one where a day begins first.
pub fn has_no_future_days(week: Week, report: Report, now: Moment) -> Bool {
  Weekday.all.all(day => {
    report.entries()[Int(day)].is_blank() or weeks.date_of(week, day).start_of_day() <= now + 14h
  })
}

// This too goes by the time zone where a day begins first.
pub fn has_ended(week: Week, now: Moment) -> Bool {
  weeks.date_of(week, :sunday).start_of_day() + 24h <= now + 14h
}

// Whether the latest version says that it came after `count` sign-offs, so that none of those is
// taken to cover it. If there were any, it needs a reason.
pub fn follows_sign_offs(report: Report, count: Int) -> Bool {
  latest = report.versions.last() else return false
  latest.sign_offs_before == count and (count <= 0 or not unicode.trim(latest.note).is_empty())
}

pub fn case_matches_reports(db: State, key: CaseKey) -> Bool {
  unsealed.case_in(db.cases.get(key)).matches(unsealed.reports_on(db.reports, key))
}

pub fn keeps_findings(was: Case, now: Case) -> Bool {
  Weekday.all.all(day => now.days[Int(day)].finding == was.days[Int(day)].finding)
}

// Whether each reviewed day that a report has changed is waiting for review again.
pub fn reopens_changed_days(was: Report, now: Report, updated: Case) -> Bool {
  Weekday.all.all(day => {
    saved = updated.days[Int(day)]
    was.entries()[Int(day)] == now.entries()[Int(day)] or saved.outcome is none or saved.is_reopened
  })
}

// Whether the only days that have been reopened are those on which the two sets of entries differ.
pub fn reopens_no_others(was: Case, now: Case, said: Entries, says: Entries) -> Bool {
  Weekday.all.all(day => {
    was.days[Int(day)].is_reopened
      or not now.days[Int(day)].is_reopened
      or said[Int(day)] != says[Int(day)]
  })
}

// Whether each finding that was changed by amending its day has left a trace. Filling in a blank
// isn't an amendment.
pub fn traces_amended_findings(was: Case, now: Case, said: Entries, says: Entries) -> Bool {
  Weekday.all.all(day => {
    (earlier, later) = (was.days[Int(day)], now.days[Int(day)])
    is_amended = not said[Int(day)].is_blank() and said[Int(day)] != says[Int(day)]
    is_altered = earlier.finding is not none and later.finding != earlier.finding
    later.had_finding_amended or not (is_amended and is_altered)
  })
}

// Whether every trace is still there, and no contradiction has gone without one, for any reason.
pub fn keeps_traces(was: Case, now: Case) -> Bool {
  Weekday.all.all(day => {
    (earlier, later) = (was.days[Int(day)], now.days[Int(day)])
    lost_contradiction =
      earlier.finding?.is_contradiction == true and later.finding != earlier.finding
    later.had_finding_amended or not (earlier.had_finding_amended or lost_contradiction)
  })
}

// Whether each day that showed a contradiction still shows it, or a worse one. This spells out
// which is worse, so that a slip in `severity` can't change the rule along with the code.
pub fn keeps_contradictions(was: Case, now: Case) -> Bool {
  Weekday.all.all(day => {
    (earlier, later) = (was.days[Int(day)], now.days[Int(day)])
    shows(later, :work_while_idle)
      or (not shows(earlier, :work_while_idle)
        and (shows(later, :production_in_maintenance)
          or not shows(earlier, :production_in_maintenance)))
  })
}

fn shows(day: DayCase, finding: Finding) -> Bool {
  day.finding == finding or day.earlier_finding == finding
}

// Returns what a company says about a mine's week.
pub fn entries_of(db: State, company_id: Str, key: CaseKey) -> Entries {
  unsealed.report_in(db.reports.get((key.0, key.1, company_id))).entries()
}

// Whether each day, apart from those that were `reviewed`, has kept its outcome and stayed
// reopened.
pub fn keeps_outcomes(was: Case, now: Case, reviewed: [Weekday] = []) -> Bool {
  Weekday.all.all(day => {
    (earlier, later) = (was.days[Int(day)], now.days[Int(day)])
    reviewed.has(day)
      or (later.outcome == earlier.outcome and (later.is_reopened or not earlier.is_reopened))
  })
}

// Returns the days that are named by the review which a change added to this case, if it added one.
pub fn days_reviewed(before: State, after: State, key: CaseKey) -> List<Weekday> {
  next: ReviewKey = (key.0, key.1, before.reviews.count_under(key))
  if before.reviews.has(next) { return [] }
  unsealed.open(after.reviews.get(next) else return []).days
}

// Whether each day that the review names has its outcome, and is closed.
pub fn settles_its_days(review: Review, updated: Case) -> Bool {
  Weekday.all.all(day => {
    saved = updated.days[Int(day)]
    not review.days.has(day) or (saved.outcome == review.outcome and not saved.is_reopened)
  })
}

// Whether any version of any company's report on this mine's week is the user's.
pub fn has_filed(db: State, user_id: Str, key: CaseKey) -> Bool {
  unsealed.reports_on(db.reports, key)
    .any(report => report.versions.any(version => version.author_id == user_id))
}

// Whether the user has ever signed off this week for a company that has a report on this mine.
pub fn has_signed_off(db: State, user_id: Str, key: CaseKey) -> Bool {
  claim result == any at: SignOffKey {
    at.1 == key.0
      and db.reports.row((key.0, key.1, at.0)) is not none
      and db.sign_offs.row(at) is some(row)
      and unsealed.open(row).signer_id == user_id
  }

  filed = db.reports.all().under(key).keys()
  prove every at in filed {
    at == (key.0, key.1, at.2) and db.reports.row(at) is not none
  }

  filed.any(at => is_signer(db, user_id, at.2, key.0))
}

fn is_signer(db: State, user_id: Str, company_id: Str, week: Week) -> Bool {
  claim result == any at: SignOffKey {
    at.0 == company_id
      and at.1 == week
      and db.sign_offs.row(at) is some(row)
      and unsealed.open(row).signer_id == user_id
  }

  rows = db.sign_offs.all().under((company_id, week)).to_list()
  prove every (at, row) in rows {
    at.0 == company_id and at.1 == week and identical(db.sign_offs.row(at), some(row))
  }

  rows.any(((_, row)) => unsealed.open(row).signer_id == user_id)
}

// Whether these are just the days within the mine's dates that its operator has left blank. No
// other company's report has a say, or the operator could tell from them when contractors had
// worked.
pub fn are_unreported_days(db: State, key: CaseKey, days: [Weekday]) -> Bool {
  mine = db.mines.get(key.1) else return false
  said = entries_of(db, mine.operator_id, key)
  Weekday.all.all(day => {
    date = weeks.date_of(key.0, day)
    is_outside = date < mine.first_day or (mine.last_day is some(last_day) and last_day < date)
    days.has(day) == (not is_outside and said[Int(day)].is_blank())
  })
}
