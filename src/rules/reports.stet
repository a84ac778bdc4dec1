// The rules about filing and amending reports.
part of rules

pub fn only_own_people_file(before: State, after: State, edit tx: Tx) {
  holds = after.reports.all_changes(before.reports, (key, _, now) => {
    not is_inspector(tx)
      and now?.owner == key.2
      and may_file(before, tx.user_id, key, unsealed.report_in(now))
  })

  kept = tx.keeps_rule("only a company's own people file its reports", holds)
  proved require kept
}

pub fn may_file(db: State, user_id: Str, key: ReportKey, report: Report) -> Bool {
  (_, mine_id, company_id) = key
  company = db.companies.get(company_id) else return false
  mine = db.mines.get(mine_id) else return false

  db.employers.get(user_id) == company_id
    and report.versions.last()?.author_id == user_id
    and (company.kind is :contractor or mine.operator_id == company_id)
    and report.entries().all(entry => entry.suits(company.kind))
}

pub fn amendment_keeps_the_original(before: State, after: State, edit tx: Tx) {
  holds = after.reports.all_changes(before.reports, (_, was, now) => {
    adds_a_version(unsealed.report_in(was), unsealed.report_in(now))
  })

  kept = tx.keeps_rule("an amendment keeps the original", holds)
  proved require kept
}

// Whether the report has gained one version, and kept all the others as they were.
pub fn adds_a_version(was: Report, now: Report) -> Bool {
  now.versions.size == was.versions.size + 1 and now.versions[..was.versions.size] == was.versions
}

pub fn operator_changes_no_outside_day(before: State, after: State, edit tx: Tx) {
  holds = after.reports.all_changes(before.reports, (key, was, now) => {
    keeps_outside_days(before, key, unsealed.report_in(was), unsealed.report_in(now))
  })

  kept = tx.keeps_rule("an operator changes no day outside the mine's dates", holds)
  proved require kept
}

// Whether an operator's report says what it did before, on each day that's outside the mine's
// dates.
pub fn keeps_outside_days(db: State, key: ReportKey, was: Report, now: Report) -> Bool {
  (week, mine_id, company_id) = key
  if db.companies.get(company_id)?.kind == :contractor { return true }
  mine = db.mines.get(mine_id) else return false
  Weekday.all.all(day => {
    date = weeks.date_of(week, day)
    is_outside = date < mine.first_day or (mine.last_day is some(last_day) and last_day < date)
    not is_outside or was.entries()[Int(day)] == now.entries()[Int(day)]
  })
}

pub fn nobody_reports_a_future_day(before: State, after: State, edit tx: Tx) {
  holds = after.reports.all_changes(before.reports, (key, _, now) => {
    has_no_future_days(key.0, unsealed.report_in(now), tx.now)
  })

  tx.guard_rule("nobody reports on a day that hasn't begun", holds)
}

// A rule doesn't know the server's time zone, so this goes by the one where a day begins first.
fn has_no_future_days(week: Week, report: Report, now: Moment) -> Bool {
  Weekday.all.all(day => {
    report.entries()[Int(day)].is_blank() or weeks.date_of(week, day).start_of_day() <= now + 14h
  })
}

pub fn nobody_files_over_their_allowance(before: State, after: State, edit tx: Tx) {
  added = after.reports.total_change(before.reports, row => unsealed.open(row).versions.size)
    + after.sign_offs.total_change(before.sign_offs, _ => 1)
  used = allowance.used(after.tallies.get(tx.user_id), tx.now)
  used_before = allowance.used(before.tallies.get(tx.user_id), tx.now)
  holds = after.tallies.all_changes(before.tallies, (user_id, _, _) => user_id == tx.user_id)
    and i128(used) == i128(used_before) + added
    and (added == 0 or used <= allowance.filings_per_day)

  tx.guard_rule("nobody files more than their allowance", holds)
}
