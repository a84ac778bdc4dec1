// Signing off a contractor's own week. No reply or refusal here depends on another company's
// entries, sign-offs or dates.
import calls { Seen }
import time
import unicode
import server/backend { Now, ServerZone, Tx, User }
import server/private_rows { Private }
import ../share/entries { Entries }
import ../share/weeks { Week }
import ./access
import ./account
import ./allowance
import ./companies
import ./mines
import ./report { Report }
import ./sign_off { SignOff }
import ./standings { WeekStatus }
import ./state { State }

pub data MineWork { key mine_id: Text, mine: Text, entries: Entries }

// Leaves out the mines that have no work, and puts the rest in order of name.
fn work_at_mines(db: State, said: [(Text, Entries)]) -> List<MineWork> {
  said
    .filter(((_, days)) => entries.has_work(days))
    .map(((mine_id, days)) => MineWork { mine_id, mine: mines.name_of(db, mine_id), entries: days })
    .sorted_by(it => unicode.name_key(it.mine))
}

// Only inspectors are given the signer's `email`.
pub data RecordedSignOff {
  key number: Int,
  signer: Text,
  email: Text? = none,
  at: Moment,
  work: List<MineWork>,
}

// Each lists the work at every mine, and a day's allowance is enough for a thousand in one week.
const sign_offs_per_page = 5

// Returns the latest few whose numbers are below `before`, oldest first. `saved` and `reports` are
// all of one company's for one week.
pub fn history(
  db: State,
  saved: [SignOff],
  reports: [(Text, Report)],
  before: Int?,
) -> List<RecordedSignOff> {
  end = (before else saved.size).clamp(0, saved.size)
  first = max(0, end - sign_offs_per_page)
  List.filled_by(end - first, i => {
    number = first + i
    covered = reports.map(((id, report)) => (id, report.entries_at_sign_off(number)))
    RecordedSignOff {
      number,
      signer: account.name_of(db, saved[number].signer_id),
      at: saved[number].at,
      work: work_at_mines(db, covered),
    }
  })
}

// Versions are only ever added, so these counts change whenever the company files for the week.
// Each comes with its mine's id.
pub data Filed { company_id: Text, versions: List<(Text, Int)> }

fn filed(company_id: Str, reports: [(Text, Report)]) -> Filed {
  Filed { company_id, versions: reports.map(((id, report)) => (id, report.versions.size)) }
}

pub data WeekToSign {
  company: Text,
  today: time.Date,
  status: WeekStatus,
  work: List<MineWork>,
  filed: Filed,
  sign_offs: List<RecordedSignOff>,
}

export query one(
  user: User,
  db: State,
  now: Now,
  zone: ServerZone,
  week: Week,
  before: Int? = none,
) -> WeekToSign {
  reporter = access.contractor(db, user)
  (today, reports) = (zone.to_local(now).date, reporter.reports_in(db, week))
  WeekToSign {
    company: companies.name_of(db, reporter.company_id),
    today,
    status: standings.of(db, reporter.company_id, week, today),
    work: work_at_mines(db, reports.map(((id, report)) => (id, report.entries()))),
    filed: filed(reporter.company_id, reports),
    sign_offs: history(db, reporter.sign_offs(db, week), reports, before),
  }
}

export mutation sign(
  user: User,
  edit db: State,
  edit tx: Tx,
  zone: ServerZone,
  week: Week,
  seen: Seen<Filed>,
) {
  reporter = access.contractor(db, user)
  company_id = reporter.company_id
  if seen.value.company_id != company_id {
    fail calls.forbidden("You now report for another company, so this wasn't signed off.")
  }

  if not weeks.is_over(week, zone.to_local(tx.now).date) {
    fail calls.invalid("You can't sign off a week before it has ended.")
  }

  if db.is_signed_off(company_id, week) {
    fail calls.invalid("This week has already been signed off.")
  }

  reports = reporter.reports_in(db, week)
  seen.check_unchanged(
    filed(company_id, reports),
    message: "Your company has filed for this week since you looked. Check it, and try again.",
  )
  db.tallies.put(user.id, allowance.after_filing(db.tallies.get(user.id), tx.now))

  has_work = reports.any(((_, report)) => entries.has_work(report.entries()))
  db.sign_offs.insert(
    (company_id, week, db.sign_off_count(company_id, week)),
    Private(company_id, SignOff { signer_id: user.id, at: tx.now }),
  )
  db.signed_weeks.put((company_id, week), if has_work { :with_work } else { :no_work })
}
