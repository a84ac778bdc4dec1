// The rules about a day's finding, and what an amendment does to it.
part of rules

// `State.invariants` requires this.
pub fn findings_match_reports(before: State, after: State) -> Bool {
  after.cases.all_changes(before.cases, (key, was, now) => {
    keeps_findings(unsealed.case_in(was), unsealed.case_in(now)) or case_matches_reports(after, key)
  })
    and after.reports.all_changes(before.reports, (key, _, _) => {
      case_matches_reports(after, (key.0, key.1))
    })
}

pub fn case_matches_reports(db: State, key: CaseKey) -> Bool {
  unsealed.case_in(db.cases.get(key)).matches(unsealed.reports_on(db.reports, key))
}

pub fn keeps_findings(was: Case, now: Case) -> Bool {
  Weekday.all.all(day => now.days[Int(day)].finding == was.days[Int(day)].finding)
}

pub fn amending_a_reviewed_day_reopens_it(before: State, after: State, edit tx: Tx) {
  holds = after.reports.all_changes(before.reports, (key, was, now) => {
    updated = unsealed.case_in(after.cases.get((key.0, key.1)))
    reopens_changed_days(unsealed.report_in(was), unsealed.report_in(now), updated)
  })

  kept = tx.keeps_rule("amending a day after its review reopens it", holds)
  proved require kept
}

// Whether each reviewed day that a report has changed is waiting for review again.
pub fn reopens_changed_days(was: Report, now: Report, updated: Case) -> Bool {
  Weekday.all.all(day => {
    saved = updated.days[Int(day)]
    was.entries()[Int(day)] == now.entries()[Int(day)] or saved.outcome is none or saved.is_reopened
  })
}

// By `only_own_people_file`, only the reports of the user's own company can have changed.
pub fn only_a_changed_day_is_reopened(before: State, after: State, edit tx: Tx) {
  holds = after.cases.all_changes(before.cases, (key, was, now) => {
    company_id = before.employers.get(tx.user_id) else ""
    said = entries_of(before, company_id, key)
    says = entries_of(after, company_id, key)
    reopens_no_others(unsealed.case_in(was), unsealed.case_in(now), said, says)
  })

  kept = tx.keeps_rule("a day is only reopened by a report that changes it", holds)
  proved require kept
}

// Whether the only days that have been reopened are those on which the two sets of entries differ.
pub fn reopens_no_others(was: Case, now: Case, said: Entries, says: Entries) -> Bool {
  Weekday.all.all(day => {
    was.days[Int(day)].is_reopened
      or not now.days[Int(day)].is_reopened
      or said[Int(day)] != says[Int(day)]
  })
}

pub fn amended_finding_leaves_a_trace(before: State, after: State, edit tx: Tx) {
  holds = after.reports.all_changes(before.reports, (key, was, now) => {
    traces_amended_findings(
      unsealed.case_in(before.cases.get((key.0, key.1))),
      unsealed.case_in(after.cases.get((key.0, key.1))),
      unsealed.report_in(was).entries(),
      unsealed.report_in(now).entries(),
    )
  })

  kept = tx.keeps_rule("a finding that's amended away leaves a trace", holds)
  proved require kept
}

// Whether each finding that was changed by amending its day has left a trace. Filling in a blank
// isn't an amendment.
pub fn traces_amended_findings(was: Case, now: Case, said: Entries, says: Entries) -> Bool {
  Weekday.all.all(day => {
    (earlier, later) = (was.days[Int(day)], now.days[Int(day)])
    is_amended = not said[Int(day)].is_blank() and said[Int(day)] != says[Int(day)]
    is_altered = earlier.finding is not none and later.finding != earlier.finding
    later.had_finding_amended or not (is_amended and is_altered)
  })
}

pub fn no_contradiction_or_trace_is_dropped(before: State, after: State, edit tx: Tx) {
  holds = after.cases.all_changes(before.cases, (_, was, now) => {
    keeps_traces(unsealed.case_in(was), unsealed.case_in(now))
  })

  kept = tx.keeps_rule("no contradiction or trace is ever dropped", holds)
  proved require kept
}

// Whether every trace is still there, and no contradiction has gone without one, for any reason.
pub fn keeps_traces(was: Case, now: Case) -> Bool {
  Weekday.all.all(day => {
    (earlier, later) = (was.days[Int(day)], now.days[Int(day)])
    lost_contradiction =
      earlier.finding?.is_contradiction == true and later.finding != earlier.finding
    later.had_finding_amended or not (earlier.had_finding_amended or lost_contradiction)
  })
}

pub fn day_shows_its_worst_contradiction(before: State, after: State, edit tx: Tx) {
  holds = after.cases.all_changes(before.cases, (_, was, now) => {
    keeps_contradictions(unsealed.case_in(was), unsealed.case_in(now))
  })

  kept = tx.keeps_rule("a day still shows its worst contradiction", holds)
  proved require kept
}

// Whether each day that showed a contradiction still shows it, or a worse one. This spells out
// which is worse, so that a slip in `severity` can't change the rule along with the code.
pub fn keeps_contradictions(was: Case, now: Case) -> Bool {
  Weekday.all.all(day => {
    (earlier, later) = (was.days[Int(day)], now.days[Int(day)])
    shows(later, :work_while_idle)
      or (not shows(earlier, :work_while_idle)
        and (shows(later, :production_in_maintenance)
          or not shows(earlier, :production_in_maintenance)))
  })
}

fn shows(day: DayCase, finding: Finding) -> Bool {
  day.finding == finding or day.earlier_finding == finding
}
