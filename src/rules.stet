// The rules that `State.rules` lists. Each is a function in one of this module's parts, and is
// followed there by the conditions that it's made of, which claims elsewhere use too.
//
// A rule that calls `guard_rule` is checked on every save. One that calls `keeps_rule` is too, and
// its `proved require` has `stet prove` show that no mutation can break it.
//
// These spell out what the code also works out, so that one slip can't change both.
import unicode
import server/saved_state { Tx }
import ../share/entries { Entries }
import ../share/findings { DayCase, Finding }
import ../share/weeks { Week, Weekday }
import ./allowance
import ./case { Case, CaseKey, Review, ReviewKey, inspectorate }
import ./lookalikes { look_of }
import ./report { Report, ReportKey }
import ./roles { Role }
import ./sign_off { SignOffKey }
import ./state { State }
import ./unsealed

part rules/register, rules/reports, rules/sign_offs, rules/cases, rules/reviews, rules/reminders

fn is_inspector(tx: Tx) -> Bool { tx.role >= Role.inspector.rank() }

// A rule doesn't know the server's time zone, so this goes by the one where a day begins first.
pub fn has_ended(week: Week, now: Moment) -> Bool {
  weeks.date_of(week, :sunday).start_of_day() + 24h <= now + 14h
}

// Returns what a company says about a mine's week.
pub fn entries_of(db: State, company_id: Str, key: CaseKey) -> Entries {
  unsealed.report_in(db.reports.get((key.0, key.1, company_id))).entries()
}
