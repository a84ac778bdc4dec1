// One mine's week as an inspector sees it, and the reviews that they record on it.
import calls { Seen }
import time
import server/backend { Now, ServerZone, Staff, Tx }
import server/members { Members }
import server/private_rows { Private }
import server/saved_state
import ../share/entries { Entries }
import ../share/findings { Conflict, DayCases, Outcome, Remarks }
import ../share/register { CompanyKind }
import ../share/weeks { Week, Weekday }
import ./access
import ./account
import ./case { Case, CaseKey, Review, inspectorate }
import ./mines { ListedMine }
import ./reminders { RecordedReminder }
import ./report { Report, Version }
import ./reports { FiledVersion }
import ./rules
import ./state { State, database }
import ./unsealed
import ./waiting { Awaited }

// What one company says about the week.
pub data CompanyReport {
  key company_id: Text,
  company: Text,
  kind: CompanyKind,
  entries: Entries,
  added_after_sign_off: Entries,
  versions: List<FiledVersion>,
}

pub data RecordedReview {
  key number: Int,
  days: List<Weekday>,
  outcome: Outcome,
  remarks: Text,
  inspector: Text,
  at: Moment,
}

// Versions and reviews are only ever added, so these counts change whenever anything does.
// `versions` has a count for each company that has reported, with its id.
pub data Progress { versions: List<(Text, Int)>, reviews: Int }

// `accounts` are the companies' accounts of the week, in SPEC.md's sense, and not users' accounts.
pub data CaseFile {
  mine: ListedMine,
  today: time.Date,
  accounts: List<CompanyReport>,
  days: DayCases,
  reviews: List<RecordedReview>,
  reminders: List<RecordedReminder>,
  progress: Progress,
  conflict: Conflict?,
  waiting_on: List<Awaited>,
}

// Addresses are kept with the members, which a query that takes `db` can't read. Nor does this use
// `database.read`, since a claim can't see through that.
export query case_file(
  staff: Staff,
  now: Now,
  zone: ServerZone,
  mine_id: Text,
  week: Week,
) -> CaseFile {
  // What's shown goes with the progress that a review sends back, since one state supplies both.
  claim if succeeds {
    any saved_state.Database<State>.state(_) returned db {
      any saved_state.Database<State>.members(_) returned people {
        result.progress == progress(staff, db, (week, mine_id))
          and result.accounts == company_reports(staff, db, people, (week, mine_id))
          and result.days == unsealed.case_at(db, (week, mine_id)).days
      }
    }
  }

  (db, people) = (database.state(), database.members())
  key: CaseKey = (week, mine_id)
  today = zone.to_local(now).date
  CaseFile {
    mine: mines.find(db, mine_id),
    today,
    accounts: company_reports(staff, db, people, key),
    days: access.case_of(staff, db, key).days,
    reviews: recorded(staff, db, key),
    reminders: reminders.recorded(staff, db, key),
    progress: progress(staff, db, key),
    conflict: access.conflict(staff, db, staff.id, key),
    waiting_on: waiting.on(staff, db, key, today),
  }
}

// The operator's comes first. The contractors' follow by name, ignoring the capitals A to Z, so
// "apex" comes before "Haulco", unlike in `docket.contractors_on`.
fn company_reports(staff: Staff, db: State, people: Members, key: CaseKey) -> List<CompanyReport> {
  claim every (company_id, report) in access.reports_on(staff, db, key) {
    any shown in result {
      shown.company_id == company_id and shown.entries == report.entries()
    }
  }

  found = access.reports_on(staff, db, key).map(((company_id, report)) => {
    company = db.companies.get(company_id) else panic("a company stays in the register")
    CompanyReport {
      company_id,
      company: company.name,
      kind: company.kind,
      entries: report.entries(),
      added_after_sign_off: report.added_after_sign_off(),
      versions: history_with_emails(db, people, report),
    }
  })

  found.sorted_by(it => (Int(it.kind), it.company.lower_ascii()))
}

fn history_with_emails(db: State, people: Members, report: Report) -> List<FiledVersion> {
  var filed = reports.history(db, report)
  for i, version in report.versions { filed[i].email = people.get(version.author_id)?.name }
  filed
}

// Returns a case's reviews, oldest first.
pub fn recorded(staff: Staff, db: State, key: CaseKey) -> List<RecordedReview> {
  db.reviews.all().under(key).map(row => {
    Review { days, outcome, remarks, inspector_id, at } = access.inspect(staff, row.value())
    inspector = account.name_of(db, inspector_id)
    RecordedReview { number: row.key().2, days, outcome, remarks, inspector, at }
  })
}

pub fn progress(staff: Staff, db: State, key: CaseKey) -> Progress {
  Progress {
    versions: access.reports_on(staff, db, key).map(((id, report)) => (id, report.versions.size)),
    reviews: db.reviews.count_under(key),
  }
}

export mutation record(
  staff: Staff,
  edit db: State,
  edit tx: Tx,
  mine_id: Text,
  week: Week,
  seen: Seen<Progress>,
  days: List<Weekday>,
  outcome: Outcome,
  remarks: Remarks,
) {
  spec own_key = (week, mine_id)
  spec earlier = unsealed.case_at(old db, own_key)

  // Nobody reviews a week for which they filed or signed off.
  claim if succeeds { not rules.has_filed(old db, old tx.user_id, own_key) }
  claim if succeeds { not rules.has_signed_off(old db, old tx.user_id, own_key) }

  // `access.conflict` is proved to bar nobody else. Their review is accepted just when their screen
  // is up to date, and each ticked day has something to review.
  claim if access.conflict(staff, old db, old tx.user_id, own_key) is none {
    succeeds
      == (seen.value == progress(staff, old db, own_key)
        and not days.is_empty()
        and every day in days { earlier.days[Int(day)].stage() is not :quiet })
  }

  // The days that were ticked get the outcome that was chosen, and the others stay as they were.
  claim if succeeds {
    every day: Weekday {
      (was, now) = (earlier.days[Int(day)], unsealed.case_at(db, own_key).days[Int(day)])
      if days.has(day) { now.stage() is :reviewed and now.outcome == outcome } else { now == was }
    }
  }

  // Nothing is saved where a company can read it.
  claim writes_only_case_and_review(old db, db, own_key)

  // This is only for the prover, which proves `State.rules` from it.
  claim if succeeds { keeps_store_rules(old db, db, old tx.user_id, own_key) }

  key: CaseKey = (week, mine_id)
  if access.conflict(staff, db, tx.user_id, key) is some(conflict) {
    fail calls.forbidden(conflict.notice())
  }

  seen.check_unchanged(
    progress(staff, db, key),
    message: "A report or a review has come in since you looked. Check it, and try again.",
  )
  saved = access.case_of(staff, db, key)
  check_days(saved, days)

  review = Review {
    days: Weekday.all.filter(day => days.has(day)),
    outcome,
    remarks,
    inspector_id: tx.user_id,
    at: tx.now,
  }

  updated = saved.after_review(review)
  spec added = review
  spec settled = updated
  db.cases.put(key, Private(inspectorate, updated))
  db.reviews.insert((week, mine_id, db.reviews.count_under(key)), Private(inspectorate, review))

  // These lead the prover to the claims, which read the rows back.
  prove identical(earlier, saved) and identical(unsealed.case_at(db, own_key), settled)
  prove identical(rules.days_reviewed(old db, db, own_key), added.days)
  prove db.reviews.row((week, mine_id, (old db).reviews.count_under(own_key))) is some(row)
    and identical(unsealed.open(row), added)
  prove rules.settles_its_days(added, settled)
}

fn check_days(saved: Case, days: [Weekday]) {
  if days.is_empty() {
    fail calls.invalid("Choose the days that this is about.", field: "days")
  }

  if days.first_where(day => saved.days[Int(day)].stage() is :quiet) is some(day) {
    fail calls.invalid("There's nothing to review on {day.long}.", field: "days")
  }
}

// ## What `record` promises

// Whether nothing has changed but the case and its next review, which privacy.stet keeps secret.
spec fn writes_only_case_and_review(before: State, after: State, key: CaseKey) -> Bool {
  State { cases, reviews, .. } = after
  identical(after, State { ..before, cases, reviews })
    and cases.differs_only_at(before.cases, key)
    and reviews.differs_only_at(before.reviews, (key.0, key.1, before.reviews.count_under(key)))
}

// If a screen still has the week's progress, then nothing has been filed or reviewed since it was
// `shown`, however long ago that was.
pub proof fn same_progress_means_nothing_new(staff: Staff, shown: State, db: State, key: CaseKey) {
  require progress(staff, shown, key) == progress(staff, db, key)

  // `State.rules` sees to it that a report only gains versions.
  require every company_id: Text {
    (was, now) = (versions_of(shown, key, company_id), versions_of(db, key, company_id))
    was.size <= now.size and now[..was.size] == was
  }

  claim every company_id: Text {
    versions_of(db, key, company_id) == versions_of(shown, key, company_id)
  }

  claim db.reviews.count_under(key) == shown.reviews.count_under(key)
}

spec fn versions_of(db: State, key: CaseKey, company_id: Text) -> [Version] {
  unsealed.report_at(db, (key.0, key.1, company_id)).versions
}

// ## For the prover

// What the rules in src/rules/ ask of the rows that a review writes.
spec fn keeps_store_rules(before: State, after: State, user_id: Text, key: CaseKey) -> Bool {
  (was, now) = (unsealed.case_at(before, key), unsealed.case_at(after, key))
  after.reviews.row((key.0, key.1, before.reviews.count_under(key))) is some(row)
    and unsealed.open(row).inspector_id == user_id
    and rules.settles_its_days(unsealed.open(row), now)
    and rules.keeps_outcomes(was, now, reviewed: rules.days_reviewed(before, after, key))
    and rules.keeps_findings(was, now)
    and rules.keeps_traces(was, now)
    and rules.keeps_contradictions(was, now)
}
