// Proves that nothing a reporter is sent depends on another company's report, sign-offs or
// dates, on what was found, or on a review or a reminder. Each proof makes a call, changes those,
// and makes the call again. Nothing calls this code, so add a proof here for each new export that a
// reporter may use.
import calls { Edit, Seen }
import time
import server/backend { Now, ServerZone, Tx, User }
import server/private_rows { Private }
import ../share/entries { FormDays, Note }
import ../share/register { ContractorDates }
import ../share/weeks { Week }
import ./access { Reporter }
import ./account
import ./allowance { Tally }
import ./check_in
import ./report { Report, ReportKey }
import ./reports
import ./sign_off { SignOff, Signed }
import ./sign_offs { Filed }
import ./standings
import ./state { Mine, State }

// `report` is saved under `key`, or that report is removed if it's none, and `tally` is saved under
// `user_id`. The sign-off, its week's standing and the dates are those of the company in `key`.
// `elsewhere` supplies any cases, reviews and reminders at all. One row of each is enough, since
// the proofs then hold for each in turn.
pub data Secrets {
  key: ReportKey,
  report: Private<Report>?,
  sign_off_number: Int,
  sign_off: Private<SignOff>,
  signed: Signed,
  dates: ContractorDates?,
  user_id: Text,
  tally: Tally,
  elsewhere: State,
}

// This doesn't use access.stet, or a mistake there would change the rule along with the code.
fn change_secrets(edit db: State, user: User, secrets: Secrets) {
  claim if db.employers.row(user.id) is some(own_id) {
    agree_on(old db, db, own_id) and every week: Week {
      db.sign_off_count(own_id, week) == (old db).sign_off_count(own_id, week)
    }
  }

  db.cases = copy secrets.elsewhere.cases
  db.reviews = copy secrets.elsewhere.reviews
  db.reminders = copy secrets.elsewhere.reminders
  if secrets.user_id != user.id { db.tallies.put(secrets.user_id, secrets.tally) }
  (week, _, company_id) = secrets.key
  if db.employers.get(user.id) == company_id { return }
  match secrets.report {
    some(report) => db.reports.put(secrets.key, report)
    none => db.reports.remove(secrets.key)
  }

  db.sign_offs.put((company_id, week, secrets.sign_off_number), secrets.sign_off)
  db.signed_weeks.put((company_id, week), secrets.signed)
  match secrets.dates {
    some(dates) => db.contractor_dates.put(company_id, dates)
    none => db.contractor_dates.remove(company_id)
  }
}

// A refusal can give a secret away too.
type Answer<T, E> = replied(T) | refused(E)

fn answer<T, E>(call: fn() -> T fails E) -> Answer<T, E> {
  :replied(call() catch refusal { return :refused(refusal) })
}

pub fn profile_keeps_secrets(edit db: State, secrets: Secrets, user: User) -> ProofOnly<Bool>
    fails nothing {
  claim result

  before = answer(() => account.me(user, db))
  change_secrets(edit db, user, secrets)
  after = answer(() => account.me(user, db))
  proof_only(identical(before, after))
}

pub fn own_report_keeps_secrets(
  edit db: State,
  secrets: Secrets,
  user: User,
  now: Now,
  zone: ServerZone,
  mine_id: Text,
  week: Week,
) -> ProofOnly<Bool> fails nothing {
  claim result

  before = answer(() => reports.one(user, db, now, zone, mine_id, week))
  change_secrets(edit db, user, secrets)
  after = answer(() => reports.one(user, db, now, zone, mine_id, week))
  proof_only(identical(before, after))
}

pub fn check_in_keeps_secrets(
  edit db: State,
  secrets: Secrets,
  user: User,
  now: Now,
  zone: ServerZone,
  from: Week?,
) -> ProofOnly<Bool> fails nothing {
  claim result

  before = answer(() => check_in.overview(user, db, now, zone, from))
  change_secrets(edit db, user, secrets)

  // The whole reply is too much to prove at once, so this goes a part at a time.
  spec today = zone.to_local(now).date
  if answer(() => access.reporter(db, user)) is :replied(reporter) {
    mines = reporter.mines(db)
    proof same_due_reports(old db, db, reporter, mines, today)
    proof same_due_weeks(old db, db, reporter, today)
    prove every week: Week {
      if check_in.own_week(old db, reporter, mines, week, today) returns first
          and check_in.own_week(db, reporter, mines, week, today) returns second {
        identical(first, second)
      }
    } by {
      same_week(old db, db, reporter, mines, week, today)
    }
  }

  after = answer(() => check_in.overview(user, db, now, zone, from))
  proof_only(identical(before, after))
}

// The report that's saved is the same too, since they can read that back.
pub fn filing_keeps_secrets(
  edit db: State,
  edit tx: Tx,
  secrets: Secrets,
  user: User,
  zone: ServerZone,
  written_for: Text,
  mine_id: Text,
  week: Week,
  change: Edit<FormDays>,
  note: Note,
) -> ProofOnly<Bool> fails nothing {
  claim result

  var other = copy db

  // allow(lost-edit): this is a second world, which is only compared with the first.
  change_secrets(edit other, user, secrets)
  first = answer(
    () => reports.file(user, edit db, edit tx, zone, written_for, mine_id, week, change, note)
  )
  second = answer(
    () => reports.file(user, edit other, edit tx, zone, written_for, mine_id, week, change, note)
  )
  company_id = db.employers.get(user.id) else return proof_only(identical(first, second))
  key: ReportKey = (week, mine_id, company_id)
  proof_only(identical(first, second) and identical(db.reports.row(key), other.reports.row(key)))
}

pub fn week_to_sign_keeps_secrets(
  edit db: State,
  secrets: Secrets,
  user: User,
  now: Now,
  zone: ServerZone,
  week: Week,
  below: Int?,
) -> ProofOnly<Bool> fails nothing {
  claim result

  before = answer(() => sign_offs.one(user, db, now, zone, week, below))
  change_secrets(edit db, user, secrets)
  if answer(() => access.reporter(db, user)) is :replied(reporter) {
    prove if reporter.reports_in(old db, week) returns first
        and reporter.reports_in(db, week) returns second {
      identical(first, second)
    }

    prove if reporter.sign_offs(old db, week) returns first
        and reporter.sign_offs(db, week) returns second {
      identical(first, second)
    }
  }

  after = answer(() => sign_offs.one(user, db, now, zone, week, below))
  proof_only(identical(before, after))
}

// How their week then stands is the same too.
pub fn signing_keeps_secrets(
  edit db: State,
  edit tx: Tx,
  secrets: Secrets,
  user: User,
  zone: ServerZone,
  week: Week,
  seen: Seen<Filed>,
) -> ProofOnly<Bool> fails nothing {
  claim result

  var other = copy db

  // allow(lost-edit): this is a second world, which is only compared with the first.
  change_secrets(edit other, user, secrets)
  first = answer(() => sign_offs.sign(user, edit db, edit tx, zone, week, seen))
  second = answer(() => sign_offs.sign(user, edit other, edit tx, zone, week, seen))
  company_id = db.employers.get(user.id) else return proof_only(identical(first, second))
  key: (Text, Week) = (company_id, week)
  proof_only(identical(first, second) and db.signed_weeks.row(key) == other.signed_weeks.row(key))
}

// ## Steps toward those proofs

// Whether a company has the same dates, reports and signed weeks in both.
spec fn agree_on(a: State, b: State, id: Text) -> Bool {
  identical(a.contractor_dates.row(id), b.contractor_dates.row(id)) and every week: Week {
    identical(a.signed_weeks.row((id, week)), b.signed_weeks.row((id, week)))
      and every mine_id: Text {
        identical(a.reports.row((week, mine_id, id)), b.reports.row((week, mine_id, id)))
      }
  }
}

proof fn same_due_reports(
  a: State,
  b: State,
  reporter: Reporter,
  mines: [(Text, Mine)],
  today: time.Date,
) {
  require agree_on(a, b, reporter.company_id)

  claim if check_in.due_reports(a, reporter, mines, today) returns first
      and check_in.due_reports(b, reporter, mines, today) returns second {
    identical(first, second)
  }
}

proof fn same_week(
  a: State,
  b: State,
  reporter: Reporter,
  mines: [(Text, Mine)],
  week: Week,
  today: time.Date,
) {
  require agree_on(a, b, reporter.company_id)

  claim if check_in.own_week(a, reporter, mines, week, today) returns first
      and check_in.own_week(b, reporter, mines, week, today) returns second {
    identical(first, second)
  }
}

proof fn same_due_weeks(a: State, b: State, reporter: Reporter, today: time.Date) {
  require agree_on(a, b, reporter.company_id)

  claim identical(
    standings.due_weeks(a, reporter.company_id, today),
    standings.due_weeks(b, reporter.company_id, today),
  )
}
