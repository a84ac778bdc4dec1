// Signing off a contractor's own week. No reply or refusal here depends on another company's
// entries, sign-offs or dates.
import calls { Seen }
import time
import unicode
import server/backend { Now, ServerZone, Tx, User }
import server/private_rows { Private }
import ../share/entries { Entries }
import ../share/weeks { Week }
import ./access { Reporter }
import ./account
import ./allowance
import ./companies
import ./mines
import ./report { Report, Version }
import ./roles { Role }
import ./sign_off { SignOff }
import ./standings { WeekStatus }
import ./state { State }
import ./unsealed

pub data MineWork { key mine_id: Text, mine: Text, entries: Entries }

// Leaves out the mines that have no work, and puts the rest in order of name.
fn work_at_mines(db: State, said: [(Text, Entries)]) -> List<MineWork> {
  claim every (mine_id, days) in said {
    if entries.has_work(days) {
      any it in result { it.mine_id == mine_id and it.entries == days }
    }
  }

  said
    .filter(((_, days)) => entries.has_work(days))
    .map(((mine_id, days)) => MineWork { mine_id, mine: mines.name_of(db, mine_id), entries: days })
    .sorted_by(it => unicode.name_key(it.mine))
}

// Only inspectors are given the signer's `email`.
pub data RecordedSignOff {
  key number: Int,
  signer: Text,
  email: Text? = none,
  at: Moment,
  work: List<MineWork>,
}

// Each lists the work at every mine, and a day's allowance is enough for a thousand in one week.
const sign_offs_per_page = 5

// Returns the latest few whose numbers are below `before`, oldest first. `saved` and `reports` are
// all of one company's for one week.
pub fn history(
  db: State,
  saved: [SignOff],
  reports: [(Text, Report)],
  before: Int?,
) -> List<RecordedSignOff> {
  end = (before else saved.size).clamp(0, saved.size)
  first = max(0, end - sign_offs_per_page)
  List.filled_by(end - first, i => first + i).map(number => {
    covered = reports.map(((id, report)) => (id, report.entries_at_sign_off(number)))
    RecordedSignOff {
      number,
      signer: account.name_of(db, saved[number].signer_id),
      at: saved[number].at,
      work: work_at_mines(db, covered),
    }
  })
}

// Versions are only ever added, so these counts change whenever the company files for the week.
// Each comes with its mine's id.
pub data Filed { company_id: Text, versions: List<(Text, Int)> }

fn filed(company_id: Str, reports: [(Text, Report)]) -> Filed {
  Filed { company_id, versions: reports.map(((id, report)) => (id, report.versions.size)) }
}

spec fn report_of(db: State, company_id: Text, week: Week, mine_id: Text) -> Report {
  unsealed.report_in(db.reports.row((week, mine_id, company_id)))
}

// Whether `counts` has the size of each of the company's reports on the week, and nothing else.
spec fn is_current(counts: Filed, db: State, week: Week) -> Bool {
  (every (mine_id, count) in counts.versions {
    count == report_of(db, counts.company_id, week, mine_id).versions.size
  })
    and every mine_id: Text {
      count = report_of(db, counts.company_id, week, mine_id).versions.size
      if db.mines.row(mine_id) is not none and count > 0 { counts.versions.has((mine_id, count)) }
    }
}

pub data WeekToSign {
  company: Text,
  today: time.Date,
  status: WeekStatus,
  work: List<MineWork>,
  filed: Filed,
  sign_offs: List<RecordedSignOff>,
}

export query one(
  user: User,
  db: State,
  now: Now,
  zone: ServerZone,
  week: Week,
  before: Int? = none,
) -> WeekToSign {
  // All their company's work is shown, and goes with the counts that a sign-off sends back.
  claim if succeeds {
    db.employers.row(user.id) == result.filed.company_id and is_current(result.filed, db, week)
  }

  claim if succeeds {
    every mine_id: Text {
      days = report_of(db, result.filed.company_id, week, mine_id).entries()
      if db.mines.row(mine_id) is not none and any entry in days { not entry.work.is_empty() } {
        any shown in result.work { shown.mine_id == mine_id and shown.entries == days }
      }
    }
  }

  reporter = access.contractor(db, user)
  (today, reports) = (zone.to_local(now).date, reporter.reports_in(db, week))
  WeekToSign {
    company: companies.name_of(db, reporter.company_id),
    today,
    status: standings.of(db, reporter.company_id, week, today),
    work: work_at_mines(db, reports.map(((id, report)) => (id, report.entries()))),
    filed: filed(reporter.company_id, reports),
    sign_offs: history(db, reporter.sign_offs(db, week), reports, before),
  }
}

export mutation sign(
  user: User,
  edit db: State,
  edit tx: Tx,
  zone: ServerZone,
  week: Week,
  seen: Seen<Filed>,
) {
  // It only writes to rows that privacy.stet keeps secret, so it alters no report and no finding.
  spec own_id = seen.value.company_id
  spec number = (old db).sign_off_count(own_id, week)
  claim identical(db, State {
    ..old db,
    sign_offs: db.sign_offs,
    signed_weeks: db.signed_weeks,
    tallies: db.tallies,
  })

  claim db.sign_offs.differs_only_at(old db.sign_offs, (own_id, week, number))
  claim db.signed_weeks.differs_only_at(old db.signed_weeks, (own_id, week))
  claim db.tallies.differs_only_at(old db.tallies, user.id)

  // No sign-off is taken from a screen that's out of date, or that was for another company.
  claim if succeeds {
    (old db).employers.row(user.id) == own_id and is_current(seen.value, old db, week)
  }

  // It's accepted just when a contractor's reporter is up to date and within their allowance, the
  // week has ended, and no sign-off stands. The contractor's dates have no say.
  claim if access.contractor(old db, user) returns signer {
    succeeds
      == (seen.value == filed(signer.company_id, signer.reports_in(old db, week))
        and week.day_number() + 7 <= zone.to_local(old tx.now).date.day_number()
        and not (old db).is_signed_off(own_id, week)
        and allowance.used((old db).tallies.row(user.id), old tx.now) < 2_000)
  }

  // The rules in rules/sign_offs.stet are proved from this.
  claim if succeeds {
    user.role < Role.inspector.rank()
      and (old db).companies.row(own_id)?.kind == :contractor
      and (old db).sign_offs.row((own_id, week, number)) is none
      and db.sign_offs.row((own_id, week, number)) is some(row)
      and row.owner == own_id
      and unsealed.open(row).signer_id == user.id
      and not (old db).is_signed_off(own_id, week)
      and db.is_signed_off(own_id, week)
  }

  reporter = access.contractor(db, user)
  company_id = reporter.company_id
  if seen.value.company_id != company_id {
    fail calls.forbidden("You now report for another company, so this wasn't signed off.")
  }

  if not weeks.is_over(week, zone.to_local(tx.now).date) {
    fail calls.invalid("You can't sign off a week before it has ended.")
  }

  if db.is_signed_off(company_id, week) {
    fail calls.invalid("This week has already been signed off.")
  }

  reports = reporter.reports_in(db, week)
  seen.check_unchanged(
    filed(company_id, reports),
    message: "Your company has filed for this week since you looked. Check it, and try again.",
  )
  db.tallies.put(user.id, allowance.after_filing(db.tallies.get(user.id), tx.now))

  has_work = reports.any(((_, report)) => entries.has_work(report.entries()))
  stored = Private(company_id, SignOff { signer_id: user.id, at: tx.now })
  prove stored.owner == own_id and unsealed.open(stored).signer_id == user.id
  db.sign_offs.insert((company_id, week, db.sign_off_count(company_id, week)), stored)
  db.signed_weeks.put((company_id, week), if has_work { :with_work } else { :no_work })
}

// If the counts that were `shown` are still current, then the company has filed nothing for the
// week since, at any mine, however long ago that was.
pub proof fn same_counts_mean_nothing_new(
  counts: Filed,
  shown: State,
  db: State,
  week: Week,
  mine_id: Text,
) {
  require is_current(counts, shown, week) and is_current(counts, db, week)

  // `State.rules` sees to it that a report only gains versions, and is on a mine in the register.
  spec was = report_of(shown, counts.company_id, week, mine_id).versions
  spec now = report_of(db, counts.company_id, week, mine_id).versions

  require was.size <= now.size and now[..was.size] == was and db.mines.row(mine_id) is not none

  claim now == was
}
