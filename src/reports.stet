// Filing and amending a company's own reports. No reply or refusal here depends on another
// company's entries, or on a review.
import calls { Edit }
import time
import unicode
import server/backend { Now, ServerZone, Tx, User }
import server/private_rows { Private }
import ../share/entries { Entries, Entry, FormDays, Note }
import ../share/register { CompanyKind, MineDates }
import ../share/weeks { Week, Weekday }
import ./access
import ./account
import ./allowance { Tally }
import ./reconcile
import ./report { Report, ReportKey, Version }
import ./roles { Role }
import ./rules
import ./state { Mine, State }
import ./unsealed

// Each amendment saves the whole report again, so a long history would slow every filing.
const max_versions = 100

// `was` is what the version before it said, which is blank for the original. Only inspectors are
// given the author's `email`, which reviews.stet adds.
pub data FiledVersion {
  key number: Int,
  was: Entries,
  entries: Entries,
  note: Text,
  author: Text,
  email: Text? = none,
  at: Moment,
}

pub fn history(db: State, report: Report) -> List<FiledVersion> {
  var filed = List<FiledVersion>(), was = entries.blank_week()
  for i, version in report.versions {
    author = account.name_of(db, version.author_id)
    filed.push(FiledVersion {
      number: i + 1,
      was,
      entries: version.entries,
      note: version.note,
      author,
      at: version.at,
    })

    was = version.entries
  }

  filed
}

pub data OwnReport {
  company_id: Text,
  mine: Text,
  district: Text,
  dates: MineDates,
  kind: CompanyKind,
  today: time.Date,
  entries: Entries,
  versions: List<FiledVersion>,
  was_signed_off: Bool,
}

export query one(
  user: User,
  db: State,
  now: Now,
  zone: ServerZone,
  mine_id: Text,
  week: Week,
) -> OwnReport {
  reporter = access.reporter(db, user)
  mine = reporter.mine(db, mine_id)
  report = reporter.report(db, week, mine_id)
  OwnReport {
    company_id: reporter.company_id,
    mine: mine.name,
    district: mine.district,
    dates: mine.dates(),
    kind: reporter.kind,
    today: zone.to_local(now).date,
    entries: report.entries(),
    versions: history(db, report),
    was_signed_off: db.sign_off_count(reporter.company_id, week) > 0,
  }
}

// Files a report, or a new version of one. `company_id` is the one that it was written for.
export mutation file(
  user: User,
  edit db: State,
  edit tx: Tx,
  zone: ServerZone,
  company_id: Text,
  mine_id: Text,
  week: Week,
  change: Edit<FormDays>,
  note: Note,
) -> FormDays {
  spec own_key = (week, mine_id, company_id)
  spec earlier = unsealed.report_at(old db, own_key)
  spec today = zone.to_local(old tx.now).date

  // If they may file it, and no colleague has got in first, it's accepted just when it's valid and
  // they're within their allowance.
  claim if may_report(old db, user, own_key)
      and change.over(entries.to_form(earlier.entries())) returns sent {
    succeeds
      == (is_valid(old db, own_key, entries.from_form(sent), note, today)
        and allowance.used((old db).tallies.row(user.id), old tx.now) < 2_000)
  }

  // What's saved and returned is what they sent, and has nothing on a day that hasn't begun.
  claim if succeeds {
    filed = unsealed.report_at(db, own_key).entries()
    change.over(entries.to_form(earlier.entries())) returns sent
      and filed == entries.from_form(sent)
      and result == entries.to_form(filed)
      and has_begun(filed, week, today)
  }

  // Nothing is saved where another company can read it.
  claim writes_only_own_rows(old db, db, user.id, own_key)

  // This is only for the prover, which proves `State.rules` from it.
  claim if succeeds { keeps_store_rules(old db, db, user, own_key) }

  reporter = access.reporter(db, user)
  mine = reporter.mine(db, mine_id)
  if reporter.company_id != company_id {
    fail calls.forbidden("You now report for another company, so this wasn't filed.")
  }

  report = reporter.report(db, week, mine_id)
  days = entries.from_form(change.over(entries.to_form(report.entries())))
  check_entries(days, reporter.kind, week, zone.to_local(tx.now).date)
  if reporter.kind is :operator { check_dates(mine, week, report.entries(), days) }
  sign_offs_before = db.sign_off_count(company_id, week)
  check_follows(report, days, note, sign_offs_before > 0)
  db.tallies.put(user.id, allowance.after_filing(db.tallies.get(user.id), tx.now))

  updated = report.with_version(Version {
    entries: days,
    note,
    author_id: user.id,
    at: tx.now,
    sign_offs_before,
  })

  key: ReportKey = (week, mine_id, reporter.company_id)
  db.reports.put(key, Private(reporter.company_id, updated))
  if db.is_signed_off(company_id, week) { db.signed_weeks.put((company_id, week), :changed_since) }
  reconcile.after_filing(edit db, (week, mine_id), report, updated)

  // This leads the prover to the claims, which read the report back.
  prove identical(earlier, report) and identical(unsealed.report_at(db, key), updated)
  entries.to_form(days)
}

fn check_entries(days: Entries, kind: CompanyKind, week: Week, today: time.Date) {
  claim succeeds == (days.all(entry => entry.suits(kind)) and has_begun(days, week, today))

  if not days.all(entry => entry.suits(kind)) {
    fail calls.invalid("An operator reports a mine's status, and a contractor reports its work.")
  }

  for day in Weekday.all {
    if today < weeks.date_of(week, day) and not days[Int(day)].is_blank() {
      fail calls.invalid("You can't report on {day.long} before it has begun.")
    }
  }
}

fn check_dates(mine: Mine, week: Week, was: Entries, now: Entries) {
  claim succeeds == stays_within(mine, week, was, now)

  own_days = mine.dates().days_in(week)
  day = entries.changed_days(was, now).first_where(it => not own_days.has(it)) else return
  last = mine.last_day.map(date => ", and its last is {date_text(date)}") else ""
  fail calls.invalid(
    "You can't change {day.long}. {mine.name}'s first day is {date_text(mine.first_day)}{last}."
  )
}

fn date_text(date: time.Date) -> Text {
  "{time.month_names[date.month - 1][..3]} {date.day}, {date.year}"
}

fn check_follows(report: Report, days: Entries, note: Str, was_signed_off: Bool) {
  claim succeeds == may_follow(report, days, note, was_signed_off)

  if days == report.entries() {
    if report.versions.is_empty() { fail calls.invalid("Fill in at least one day.") }
    fail calls.invalid("No day has changed since your last version.")
  }

  if entries.is_amendment(report.entries(), days) and unicode.trim(note).is_empty() {
    fail calls.invalid("Say why you're changing what was reported.", field: "note")
  }

  if was_signed_off and unicode.trim(note).is_empty() {
    fail calls.invalid("Say why you're adding to a week that was signed off.", field: "note")
  }

  if report.versions.size >= max_versions {
    fail calls.invalid(
      "This report has {max_versions} versions. Send any more to the inspectorate."
    )
  }
}

// ## What `file` promises
// These say again what the checks above do, so that one slip can't change both.

spec fn may_report(db: State, user: User, key: ReportKey) -> Bool {
  (_, mine_id, company_id) = key
  user.role < Role.inspector.rank()
    and db.employers.row(user.id) == company_id
    and db.companies.row(company_id) is some(company)
    and db.mines.row(mine_id) is some(mine)
    and (company.kind is :contractor or mine.operator_id == company_id)
}

spec fn is_valid(db: State, key: ReportKey, days: [Entry], note: Str, today: time.Date) -> Bool {
  (week, mine_id, company_id) = key
  earlier = unsealed.report_at(db, key)
  db.companies.row(company_id) is some(company)
    and db.mines.row(mine_id) is some(mine)
    and days.all(entry => entry.suits(company.kind))
    and has_begun(days, week, today)
    and (company.kind is :contractor or stays_within(mine, week, earlier.entries(), days))
    and may_follow(earlier, days, note, db.sign_off_count(company_id, week) > 0)
}

spec fn has_begun(days: [Entry], week: Week, today: time.Date) -> Bool {
  every day: Weekday {
    days[Int(day)].is_blank() or weeks.date_of(week, day) <= today
  }
}

// Only the days that change count, since an inspector may have moved the dates past the others.
spec fn stays_within(mine: Mine, week: Week, was: [Entry], now: [Entry]) -> Bool {
  every day: Weekday {
    date = weeks.date_of(week, day)
    was[Int(day)] == now[Int(day)] or mine.first_day <= date <= (mine.last_day else date)
  }
}

// A version has to change a day, and needs a reason unless it only fills in blanks in a week that
// was never signed off.
spec fn may_follow(report: Report, days: [Entry], note: Str, was_signed_off: Bool) -> Bool {
  was = report.entries()
  only_fills_in = every day in 0..7 { was[day].is_blank() or was[day] == days[day] }
  days != was
    and ((only_fills_in and not was_signed_off) or not unicode.trim(note).is_empty())
    and report.versions.size < 100
}

// Whether nothing has changed but the report, its case, the filer's tally and how the company's
// week stands, all of which privacy.stet keeps secret. The report has to be both that of the
// company that it was written for, and that of the filer's own.
spec fn writes_only_own_rows(before: State, after: State, user_id: Text, key: ReportKey) -> Bool {
  (week, mine_id, company_id) = key
  employer_id = before.employers.row(user_id) else ""
  State { reports, cases, tallies, signed_weeks, .. } = after
  identical(after, State { ..before, reports, cases, tallies, signed_weeks })
    and reports.differs_only_at(before.reports, key)
    and reports.differs_only_at(before.reports, (week, mine_id, employer_id))
    and cases.differs_only_at(before.cases, (week, mine_id))
    and tallies.differs_only_at(before.tallies, user_id)
    and signed_weeks.differs_only_at(before.signed_weeks, (company_id, week))
}

// ## For the prover

// What the rules in src/rules/ ask of the rows that a filing writes.
spec fn keeps_store_rules(before: State, after: State, user: User, key: ReportKey) -> Bool {
  (week, mine_id, company_id) = key
  (was, now) = (unsealed.report_at(before, key), unsealed.report_at(after, key))
  user.role < Role.inspector.rank()
    and after.reports.row(key)?.owner == company_id
    and rules.may_file(before, user.id, key, now)
    and rules.adds_a_version(was, now)
    and rules.keeps_outside_days(before, key, was, now)
    and rules.follows_sign_offs(now, after.sign_off_count(company_id, week))
    and reconcile.keeps_case_rules(before, after, (week, mine_id), was, now)
}
