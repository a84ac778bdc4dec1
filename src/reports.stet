// Filing and amending a company's own reports. No reply or refusal here depends on another
// company's entries, or on a review.
import calls { Edit }
import time
import unicode
import server/backend { Now, ServerZone, Tx, User }
import server/private_rows { Private }
import ../share/entries { Entries, Entry, FormDays, Note }
import ../share/register { CompanyKind, MineDates }
import ../share/weeks { Week, Weekday }
import ./access
import ./account
import ./allowance { Tally }
import ./reconcile
import ./report { Report, ReportKey, Version }
import ./roles { Role }
import ./rules
import ./state { Mine, State }
import ./unsealed

// Each amendment saves the whole report again, so a long history would slow every filing.
const max_versions = 100

// `was` is what the version before it said, which is blank for the original. Only inspectors are
// given the author's `email`, which reviews.stet adds.
pub data FiledVersion {
  key number: Int,
  was: Entries,
  entries: Entries,
  note: Text,
  author: Text,
  email: Text? = none,
  at: Moment,
}

pub fn history(db: State, report: Report) -> List<FiledVersion> {
  var filed = List<FiledVersion>(), was = entries.blank_week()
  for i, version in report.versions {
    author = account.name_of(db, version.author_id)
    filed.push(FiledVersion {
      number: i + 1,
      was,
      entries: version.entries,
      note: version.note,
      author,
      at: version.at,
    })

    was = version.entries
  }

  filed
}

pub data OwnReport {
  company_id: Text,
  mine: Text,
  district: Text,
  dates: MineDates,
  kind: CompanyKind,
  today: time.Date,
  entries: Entries,
  versions: List<FiledVersion>,
  was_signed_off: Bool,
}

export query one(
  user: User,
  db: State,
  now: Now,
  zone: ServerZone,
  mine_id: Text,
  week: Week,
) -> OwnReport {
  reporter = access.reporter(db, user)
  mine = reporter.mine(db, mine_id)
  report = reporter.report(db, week, mine_id)
  OwnReport {
    company_id: reporter.company_id,
    mine: mine.name,
    district: mine.district,
    dates: mine.dates(),
    kind: reporter.kind,
    today: zone.to_local(now).date,
    entries: report.entries(),
    versions: history(db, report),
    was_signed_off: db.sign_off_count(reporter.company_id, week) > 0,
  }
}

// Files a report, or a new version of one. `company_id` is the one that it was written for.
export mutation file(
  user: User,
  edit db: State,
  edit tx: Tx,
  zone: ServerZone,
  company_id: Text,
  mine_id: Text,
  week: Week,
  change: Edit<FormDays>,
  note: Note,
) -> FormDays {
  // What's filed goes only into their company's report, its case, their own tally and how their
  // company's week stands, which privacy.stet keeps secret.
  spec own_key = (week, mine_id, (old db).employers.row(user.id) else "")
  claim db.reports.differs_only_at(old db.reports, own_key)
  claim identical(db, State {
    ..old db,
    reports: db.reports,
    tallies: db.tallies,
    cases: db.cases,
    signed_weeks: db.signed_weeks,
  })

  claim db.signed_weeks.differs_only_at(old db.signed_weeks, (company_id, week))
  claim db.tallies.differs_only_at(old db.tallies, user.id)
  claim db.cases.differs_only_at(old db.cases, (week, mine_id))

  // What was written for one company is never saved where another can read it.
  claim db.reports.differs_only_at(old db.reports, (week, mine_id, company_id))

  // What's saved is what they sent, and has nothing on a day that hasn't begun.
  spec earlier = unsealed.report_in((old db).reports.row(own_key))
  claim if succeeds {
    filed = unsealed.report_in(db.reports.row(own_key)).entries()
    result == entries.to_form(filed)
      and change.over(entries.to_form(earlier.entries())) returns sent
      and filed == entries.from_form(sent)
  }

  claim if succeeds {
    filed = unsealed.report_in(db.reports.row(own_key)).entries()
    has_begun(filed, week, zone.to_local(old tx.now).date)
  }

  // The rules in state.stet about reports, and about reopening, are proved from this.
  claim if succeeds {
    saved = unsealed.report_in(db.reports.row(own_key))
    user.role < Role.inspector.rank()
      and db.reports.row(own_key)?.owner == own_key.2
      and rules.may_file(old db, user.id, own_key, saved)
      and rules.adds_a_version(earlier, saved)
      and rules.keeps_outside_days(old db, own_key, earlier, saved)
      and rules.follows_sign_offs(saved, db.sign_off_count(company_id, week))
      and rules.case_matches_reports(db, (week, mine_id))
      and rules.reopens_changed_days(
        earlier,
        saved,
        unsealed.case_in(db.cases.row((week, mine_id))),
      )
  }

  claim if succeeds {
    was = unsealed.case_in((old db).cases.row((week, mine_id)))
    now = unsealed.case_in(db.cases.row((week, mine_id)))
    rules.keeps_traces(was, now) and rules.keeps_contradictions(was, now)
  }

  claim if succeeds {
    was = unsealed.case_in((old db).cases.row((week, mine_id)))
    now = unsealed.case_in(db.cases.row((week, mine_id)))
    (said, says) = (earlier.entries(), unsealed.report_in(db.reports.row(own_key)).entries())
    rules.reopens_no_others(was, now, said, says)
      and rules.traces_amended_findings(was, now, said, says)
      and rules.keeps_outcomes(was, now)
  }

  // A valid report from someone who may file it is accepted.
  claim if user.role < Role.inspector.rank()
      and (old db).employers.row(user.id) == company_id
      and (old db).companies.row(own_key.2) is some(company)
      and (old db).mines.row(mine_id) is some(mine)
      and (company.kind is :contractor or mine.operator_id == own_key.2)
      and change.over(entries.to_form(earlier.entries())) returns sent {
    tidied = entries.from_form(sent)
    succeeds
      == (tidied.all(entry => entry.suits(company.kind))
        and has_begun(tidied, week, zone.to_local(old tx.now).date)
        and (company.kind is :contractor or stays_within(mine, week, earlier.entries(), tidied))
        and may_follow(earlier, tidied, note, (old db).sign_off_count(company_id, week) > 0)
        and allowance.used((old db).tallies.row(user.id), old tx.now) < 2_000)
  }

  reporter = access.reporter(db, user)
  mine = reporter.mine(db, mine_id)
  if reporter.company_id != company_id {
    fail calls.forbidden("You now report for another company, so this wasn't filed.")
  }

  report = reporter.report(db, week, mine_id)
  days = entries.from_form(change.over(entries.to_form(report.entries())))
  check_entries(days, reporter.kind, week, zone.to_local(tx.now).date)
  if reporter.kind is :operator { check_dates(mine, week, report.entries(), days) }
  sign_offs_before = db.sign_off_count(company_id, week)
  check_follows(report, days, note, sign_offs_before > 0)
  db.tallies.put(user.id, allowance.after_filing(db.tallies.get(user.id), tx.now))

  updated = report.with_version(Version {
    entries: days,
    note,
    author_id: user.id,
    at: tx.now,
    sign_offs_before,
  })

  key: ReportKey = (week, mine_id, reporter.company_id)
  db.reports.put(key, Private(reporter.company_id, updated))
  if db.is_signed_off(company_id, week) { db.signed_weeks.put((company_id, week), :changed_since) }
  reconcile.after_filing(edit db, (week, mine_id), report, updated)

  // These lead the prover to the rules about reports, which read the rows back.
  spec was = unsealed.report_in((old db).reports.row(key))
  spec now = unsealed.report_in(db.reports.row(key))
  prove identical(was, report) and identical(now, updated)
  prove rules.reopens_changed_days(was, now, unsealed.case_in(db.cases.row((week, mine_id))))
  entries.to_form(days)
}

spec fn has_begun(days: [Entry], week: Week, today: time.Date) -> Bool {
  every day: Weekday {
    days[Int(day)].is_blank() or weeks.date_of(week, day) <= today
  }
}

fn check_entries(days: Entries, kind: CompanyKind, week: Week, today: time.Date) {
  claim succeeds == (days.all(entry => entry.suits(kind)) and has_begun(days, week, today))

  if not days.all(entry => entry.suits(kind)) {
    fail calls.invalid("An operator reports a mine's status, and a contractor reports its work.")
  }

  for day in Weekday.all {
    if today < weeks.date_of(week, day) and not days[Int(day)].is_blank() {
      fail calls.invalid("You can't report on {day.long} before it has begun.")
    }
  }
}

// Only the days that change count, since an inspector may have moved the dates past the others.
spec fn stays_within(mine: Mine, week: Week, was: [Entry], now: [Entry]) -> Bool {
  every day: Weekday {
    date = weeks.date_of(week, day)
    was[Int(day)] == now[Int(day)] or mine.first_day <= date <= (mine.last_day else date)
  }
}

fn check_dates(mine: Mine, week: Week, was: Entries, now: Entries) {
  claim succeeds == stays_within(mine, week, was, now)

  own_days = mine.dates().days_in(week)
  day = entries.changed_days(was, now).first_where(it => not own_days.has(it)) else return
  last = mine.last_day.map(date => ", and its last is {date_text(date)}") else ""
  fail calls.invalid(
    "You can't change {day.long}. {mine.name}'s first day is {date_text(mine.first_day)}{last}."
  )
}

fn date_text(date: time.Date) -> Text {
  "{time.month_names[date.month - 1][..3]} {date.day}, {date.year}"
}

// A version has to change a day, and needs a reason unless it only fills in blanks in a week that
// was never signed off.
spec fn may_follow(report: Report, days: [Entry], note: Str, was_signed_off: Bool) -> Bool {
  was = report.entries()
  only_fills_in = every day in 0..7 { was[day].is_blank() or was[day] == days[day] }
  days != was
    and ((only_fills_in and not was_signed_off) or not unicode.trim(note).is_empty())
    and report.versions.size < 100
}

fn check_follows(report: Report, days: Entries, note: Str, was_signed_off: Bool) {
  claim succeeds == may_follow(report, days, note, was_signed_off)

  if days == report.entries() {
    if report.versions.is_empty() { fail calls.invalid("Fill in at least one day.") }
    fail calls.invalid("No day has changed since your last version.")
  }

  if entries.is_amendment(report.entries(), days) and unicode.trim(note).is_empty() {
    fail calls.invalid("Say why you're changing what was reported.", field: "note")
  }

  if was_signed_off and unicode.trim(note).is_empty() {
    fail calls.invalid("Say why you're adding to a week that was signed off.", field: "note")
  }

  if report.versions.size >= max_versions {
    fail calls.invalid(
      "This report has {max_versions} versions. Send any more to the inspectorate."
    )
  }
}
