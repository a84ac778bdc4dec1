// Proves that nothing a reporter is sent depends on another company's report, on what was found,
// or on a review. Each proof makes a call, changes those, and makes the call again. Nothing calls
// this code, so add a proof here for each new export that a reporter may use.
import calls { Edit }
import server/backend { Now, ServerZone, Tx, User }
import server/private_rows { Private }
import ../share/entries { Entries, Note }
import ../share/weeks { Week }
import ./account
import ./allowance { Tally }
import ./check_in
import ./report { Report, ReportKey }
import ./reports
import ./state { State }

// `report` is saved under `key`, or that report is removed if it's none, and `tally` is saved under
// `user_id`. `elsewhere` supplies any cases and reviews at all. One report and one tally are
// enough, since the proofs then hold for each in turn.
pub data Secrets {
  key: ReportKey,
  report: Private<Report>?,
  user_id: Text,
  tally: Tally,
  elsewhere: State,
}

// This doesn't use access.stet, or a mistake there would change the rule along with the code.
fn change_secrets(edit db: State, user: User, secrets: Secrets) {
  db.cases = copy secrets.elsewhere.cases
  db.reviews = copy secrets.elsewhere.reviews
  if secrets.user_id != user.id { db.tallies.put(secrets.user_id, secrets.tally) }
  if db.employers.get(user.id) == secrets.key.2 { return }
  match secrets.report {
    some(report) => db.reports.put(secrets.key, report)
    none => db.reports.remove(secrets.key)
  }
}

// A refusal can give a secret away too.
type Answer<T, E> = replied(T) | refused(E)

fn answer<T, E>(call: fn() -> T fails E) -> Answer<T, E> {
  :replied(call() catch refusal { return :refused(refusal) })
}

pub fn profile_keeps_secrets(edit db: State, secrets: Secrets, user: User) -> ProofOnly<Bool>
    fails nothing {
  claim result

  before = answer(() => account.me(user, db))
  change_secrets(edit db, user, secrets)
  after = answer(() => account.me(user, db))
  proof_only(identical(before, after))
}

pub fn own_report_keeps_secrets(
  edit db: State,
  secrets: Secrets,
  user: User,
  now: Now,
  zone: ServerZone,
  mine_id: Text,
  week: Week,
) -> ProofOnly<Bool> fails nothing {
  claim result

  before = answer(() => reports.one(user, db, now, zone, mine_id, week))
  change_secrets(edit db, user, secrets)
  after = answer(() => reports.one(user, db, now, zone, mine_id, week))
  proof_only(identical(before, after))
}

pub fn check_in_keeps_secrets(
  edit db: State,
  secrets: Secrets,
  user: User,
  now: Now,
  zone: ServerZone,
  from: Week?,
) -> ProofOnly<Bool> fails nothing {
  claim result

  before = answer(() => check_in.overview(user, db, now, zone, from))
  change_secrets(edit db, user, secrets)
  after = answer(() => check_in.overview(user, db, now, zone, from))
  proof_only(identical(before, after))
}

// The report that's saved is the same too, since they can read that back.
pub fn filing_keeps_secrets(
  edit db: State,
  edit tx: Tx,
  secrets: Secrets,
  user: User,
  zone: ServerZone,
  written_for: Text,
  mine_id: Text,
  week: Week,
  change: Edit<Entries>,
  note: Note,
) -> ProofOnly<Bool> fails nothing {
  claim result

  var other = copy db

  // allow(lost-edit): this is a second world, which is only compared with the first.
  change_secrets(edit other, user, secrets)
  first = answer(
    () => reports.file(user, edit db, edit tx, zone, written_for, mine_id, week, change, note)
  )
  second = answer(
    () => reports.file(user, edit other, edit tx, zone, written_for, mine_id, week, change, note)
  )
  company_id = db.employers.get(user.id) else return proof_only(identical(first, second))
  key: ReportKey = (week, mine_id, company_id)
  proof_only(identical(first, second) and identical(db.reports.row(key), other.reports.row(key)))
}
