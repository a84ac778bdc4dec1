// What the server saves, and the rules that it follows. Rows are held in memory, and each change is
// synced to a log on disk before the reply is sent.
import unicode
import server/members
import server/private_rows { Private }
import server/saved_state
import server/store
import ../share/entries { Entries }
import ../share/findings { Shelf }
import ../share/register { CompanyKind, ContractorDates, MineDates, Name }
import ../share/weeks { Day, Week, Weekday }
import ./allowance { Tally }
import ./case { Case, CaseKey, Review, ReviewKey, inspectorate }
import ./lookalikes { look_of }
import ./reminder { Reminder, ReminderKey }
import ./report { Report, ReportKey }
import ./roles { Role }
import ./rules
import ./sign_off { SignOff, SignOffKey, Signed }
import ./unsealed

pub data Company { name: Name, kind: CompanyKind }

// A `look` isn't unique, since names that were registered before it was checked may share one.
pub data CompanyIndexes { name: store.Index<Text>, look: store.Index<Text> }

pub CompanyIndexes is store.Indexes<Text, Company> {
  fn add_keys(edit self, _id: Text, company: Company) {
    @name.add_unique(unicode.name_key(company.name))
    @look.add(look_of(company.name))
  }
}

pub data Mine { name: Name, district: Name, operator_id: Text, first_day: Day, last_day: Day? }

pub fn Mine.dates(self) -> MineDates { MineDates { first_day: @first_day, last_day: @last_day } }

// The days that the mine should have reported by the end of the week, and hasn't.
pub fn Mine.missing_days(self, week: Week, reported: Entries) -> List<Weekday> {
  claim every day: Weekday {
    date = weeks.date_of(week, day)
    result.has(day)
      == (@first_day <= date <= (@last_day else date) and reported[Int(day)].is_blank())
  }

  @dates().days_in(week).filter(day => reported[Int(day)].is_blank())
}

pub data MineIndexes { name: store.Index<Text>, look: store.Index<Text> }

pub MineIndexes is store.Indexes<Text, Mine> {
  fn add_keys(edit self, _id: Text, mine: Mine) {
    @name.add_unique(unicode.name_key(mine.name))
    @look.add(look_of(mine.name))
  }
}

// This finds a company's reports on a mine, by their two ids.
pub data ReportIndexes { mine: store.Index<(Text, Text)> }

pub ReportIndexes is store.Indexes<ReportKey, Private<Report>> {
  fn add_keys(edit self, key: ReportKey, _report: Private<Report>) {
    (_, mine_id, company_id) = key
    @mine.add((company_id, mine_id))
  }
}

pub type ReportTable = store.Table<ReportKey, Private<Report>, store.InMemory, ReportIndexes>

pub data CaseIndexes { shelf: store.Index<Text> }

pub CaseIndexes is store.Indexes<CaseKey, Private<Case>> {
  fn add_keys(edit self, _key: CaseKey, stored: Private<Case>) {
    claim every shelf: Shelf {
      @shelf.has(shelf.name) == ((old @shelf).has(shelf.name) or unsealed.open(stored).is_on(shelf))
    }

    for shelf in Shelf.all {
      if stored.read_for_index(@shelf).is_on(shelf) { @shelf.add(shelf.name) }
    }
  }
}

pub type State {
  // By user id. Show these to others, and not email addresses.
  pub names: store.Table<Text, Name> = store.Table(),
  pub companies: store.Table<Text, Company, store.InMemory, CompanyIndexes> = store.Table(),
  pub employers: store.Table<Text, Text> = store.Table(),  // a reporter's company, by user id
  pub mines: store.Table<Text, Mine, store.InMemory, MineIndexes> = store.Table(),

  // By company id. They're kept apart from the companies, since no other company may know them.
  pub contractor_dates: store.Table<Text, ContractorDates> = store.Table(),

  // Each belongs to the company that filed it.
  pub reports: ReportTable = store.Table(),
  pub tallies: store.Table<Text, Tally> = store.Table(),  // by user id
  pub sign_offs: store.Table<SignOffKey, Private<SignOff>> = store.Table(),

  // Each week that a contractor has ever signed off, by its id. This is saved so that finding the
  // weeks that are due doesn't take a look at every mine in each.
  pub signed_weeks: store.Table<(Text, Week), Signed> = store.Table(),

  // These follow from the reports and the reviews. They're saved so that listing the open ones
  // doesn't take longer with each year of reports.
  pub cases: store.Table<CaseKey, Private<Case>, store.InMemory, CaseIndexes> = store.Table(),
  pub reviews: store.Table<ReviewKey, Private<Review>> = store.Table(),

  pub reminders: store.Table<ReminderKey, Private<Reminder>> = store.Table(),

  // Whether backfill.stet has been through the cases.
  pub has_earlier_findings: Bool = false,
}

pub State is store.Tables

pub fn State.has_reported(self, company_id: Str, mine_id: Str) -> Bool {
  @reports.count_by(it => it.mine, (company_id, mine_id)) > 0
}

pub fn State.sign_off_count(self, company_id: Str, week: Week) -> Int {
  @sign_offs.count_under((company_id, week))
}

// Whether a sign-off stands.
pub fn State.is_signed_off(self, company_id: Str, week: Week) -> Bool {
  @signed_weeks.get((company_id, week)) is some(:with_work | :no_work)
}

pub const database = saved_state.Database<State>.new()

// Users sign in with an email address that they've shown is theirs. Their session is in a cookie.
pub const store_options: saved_state.Options = saved_state.Options {
  members: members.Options {
    token_transport: :cookie,
    names: :confirmed_emails,
    top_role: Role.admin.rank(),  // so that an admin who leaves can be removed by another
  },
}

pub State is saved_state.Stored {
  keeps_members = true
  keeps_jobs = true
  staff_role = Role.inspector.rank()  // The lowest rank for an export that takes `Staff`.

  // This runs after every change. If a rule is broken, nothing is saved. Each `proved require` has
  // `stet prove` show that no mutation breaks the rule above it.
  fn rules(before: State, after: State, edit tx: saved_state.Tx) {
    // A new table won't compile until it's listed here, as a reminder to give it rules.
    State {
      names,
      companies,
      employers,
      mines,
      contractor_dates,
      reports,
      tallies,
      sign_offs,
      signed_weeks,
      cases,
      reviews,
      reminders,
      has_earlier_findings: _,
    } = after

    is_inspector = tx.role >= Role.inspector.rank()

    // People, companies and mines.
    only_own_name = names.all_changes(before.names, (user_id, _, _) => user_id == tx.user_id)
    tx.guard_rule("only an inspector sets someone else's name", only_own_name or is_inspector)

    keeps_register = companies.all_changes(before.companies, (_, _, _) => is_inspector)
      and mines.all_changes(before.mines, (_, _, _) => is_inspector)
      and contractor_dates.all_changes(before.contractor_dates, (_, _, _) => is_inspector)
    kept_register = tx.keeps_rule("only an inspector changes the register", keeps_register)
    proved require kept_register

    keeps_kind = companies.all_changes(before.companies, (_, was, now) => {
      was is none or now?.kind == was?.kind
    })

    kept_kind = tx.keeps_rule("a company stays in the register, as the same kind", keeps_kind)
    proved require kept_kind

    has_operator = mines.all_changes(before.mines, (_, _, now) => {
      now is some(mine) and companies.get(mine.operator_id)?.kind == :operator
    })

    kept_operator = tx.keeps_rule("a mine stays in the register, with an operator", has_operator)
    proved require kept_operator

    names_differ = companies.all_changes(before.companies, (id, was, now) => {
      company = now else return true
      was?.name == company.name
        or companies
          .all_with_key(it => it.look, look_of(company.name))
          .keys()
          .all(other => other == id)
    })
      and mines.all_changes(before.mines, (id, was, now) => {
        mine = now else return true
        was?.name == mine.name
          or mines.all_with_key(it => it.look, look_of(mine.name)).keys().all(other => other == id)
      })

    kept_names = tx.keeps_rule("a new name looks like no other in the register", names_differ)
    proved require kept_names

    dates_contractors = contractor_dates.all_changes(before.contractor_dates, (id, _, now) => {
      now is none or companies.get(id)?.kind == :contractor
    })

    kept_contractors = tx.keeps_rule("only a contractor is asked to sign off", dates_contractors)
    proved require kept_contractors

    only_inspectors_link = employers.all_changes(before.employers, (_, _, _) => is_inspector)
    kept_links = tx.keeps_rule("only an inspector links someone to a company", only_inspectors_link)
    proved require kept_links

    keeps_reporting_operator = mines.all_changes(before.mines, (id, was, now) => {
      previous = was else return true
      now?.operator_id == previous.operator_id or not before.has_reported(previous.operator_id, id)
    })

    kept_reporting_operator =
      tx.keeps_rule("a mine keeps an operator that has reported", keeps_reporting_operator)
    proved require kept_reporting_operator

    // Reports.
    only_own_reports = reports.all_changes(before.reports, (key, _, now) => {
      not is_inspector
        and now?.owner == key.2
        and rules.may_file(before, tx.user_id, key, unsealed.report_in(now))
    })

    kept_own_reports =
      tx.keeps_rule("only a company's own people file its reports", only_own_reports)
    proved require kept_own_reports

    keeps_originals = reports.all_changes(before.reports, (_, was, now) => {
      rules.adds_a_version(unsealed.report_in(was), unsealed.report_in(now))
    })

    kept_originals = tx.keeps_rule("an amendment keeps the original", keeps_originals)
    proved require kept_originals

    within_dates = reports.all_changes(before.reports, (key, was, now) => {
      rules.keeps_outside_days(before, key, unsealed.report_in(was), unsealed.report_in(now))
    })

    kept_dates = tx.keeps_rule("an operator changes no day outside the mine's dates", within_dates)
    proved require kept_dates

    no_future_days = reports.all_changes(before.reports, (key, _, now) => {
      rules.has_no_future_days(key.0, unsealed.report_in(now), tx.now)
    })

    tx.guard_rule("nobody reports on a day that hasn't begun", no_future_days)

    added = reports.total_change(before.reports, row => unsealed.open(row).versions.size)
      + sign_offs.total_change(before.sign_offs, _ => 1)
    used = allowance.used(tallies.get(tx.user_id), tx.now)
    used_before = allowance.used(before.tallies.get(tx.user_id), tx.now)
    within_allowance = tallies.all_changes(before.tallies, (user_id, _, _) => user_id == tx.user_id)
      and i128(used) == i128(used_before) + added
      and (added == 0 or used <= allowance.filings_per_day)
    tx.guard_rule("nobody files more than their allowance", within_allowance)

    // Sign-offs.
    only_own_sign_offs = sign_offs.all_changes(before.sign_offs, (key, _, now) => {
      not is_inspector
        and before.employers.get(tx.user_id) == key.0
        and before.companies.get(key.0)?.kind == :contractor
        and now is some(row)
        and row.owner == key.0
        and unsealed.open(row).signer_id == tx.user_id
    })

    kept_own_sign_offs =
      tx.keeps_rule("only a contractor's own people sign off its weeks", only_own_sign_offs)
    proved require kept_own_sign_offs

    keeps_sign_offs = sign_offs.all_changes(before.sign_offs, (key, was, _) => {
      was is none and key.2 == before.sign_off_count(key.0, key.1)
    })

    kept_sign_offs = tx.keeps_rule("a sign-off comes last, and never changes", keeps_sign_offs)
    proved require kept_sign_offs

    only_ended_weeks =
      sign_offs.all_changes(before.sign_offs, (key, _, _) => rules.has_ended(key.1, tx.now))
    tx.guard_rule("nobody signs off a week that hasn't ended", only_ended_weeks)

    signs_once = sign_offs.all_changes(before.sign_offs, (key, _, _) => {
      not before.is_signed_off(key.0, key.1) and after.is_signed_off(key.0, key.1)
    })

    kept_one = tx.keeps_rule("a new sign-off stands, where none stood", signs_once)
    proved require kept_one

    needs_sign_off = signed_weeks.all_changes(before.signed_weeks, (key, was, now) => {
      if now is some(:with_work | :no_work) {
        after.sign_off_count(key.0, key.1) > before.sign_off_count(key.0, key.1)
      } else {
        was is not none and now is not none
      }
    })

    kept_signed = tx.keeps_rule("only a sign-off has a week signed off", needs_sign_off)
    proved require kept_signed

    ends_sign_offs =
      reports.all_changes(before.reports, (key, _, _) => not after.is_signed_off(key.2, key.0))
    kept_ending = tx.keeps_rule("a new version ends its week's sign-off", ends_sign_offs)
    proved require kept_ending

    follows_sign_offs = reports.all_changes(before.reports, (key, _, now) => {
      rules.follows_sign_offs(unsealed.report_in(now), after.sign_off_count(key.2, key.0))
    })

    kept_following =
      tx.keeps_rule("a version counts the sign-offs before it, and says why", follows_sign_offs)
    proved require kept_following

    // Cases and reviews.
    reopens = reports.all_changes(before.reports, (key, was, now) => {
      updated = unsealed.case_in(cases.get((key.0, key.1)))
      rules.reopens_changed_days(unsealed.report_in(was), unsealed.report_in(now), updated)
    })

    kept_reopening = tx.keeps_rule("amending a day after its review reopens it", reopens)
    proved require kept_reopening

    // By the rule above on who files, only the reports of the user's own company can have changed.
    reopens_no_others = cases.all_changes(before.cases, (key, was, now) => {
      company_id = before.employers.get(tx.user_id) else ""
      said = rules.entries_of(before, company_id, key)
      says = rules.entries_of(after, company_id, key)
      rules.reopens_no_others(unsealed.case_in(was), unsealed.case_in(now), said, says)
    })

    kept_others_closed =
      tx.keeps_rule("a day is only reopened by a report that changes it", reopens_no_others)
    proved require kept_others_closed

    leaves_traces = reports.all_changes(before.reports, (key, was, now) => {
      rules.traces_amended_findings(
        unsealed.case_in(before.cases.get((key.0, key.1))),
        unsealed.case_in(cases.get((key.0, key.1))),
        unsealed.report_in(was).entries(),
        unsealed.report_in(now).entries(),
      )
    })

    kept_tracing = tx.keeps_rule("a finding that's amended away leaves a trace", leaves_traces)
    proved require kept_tracing

    keeps_traces = cases.all_changes(before.cases, (_, was, now) => {
      rules.keeps_traces(unsealed.case_in(was), unsealed.case_in(now))
    })

    kept_traces = tx.keeps_rule("no contradiction or trace is ever dropped", keeps_traces)
    proved require kept_traces

    shows_contradictions = cases.all_changes(before.cases, (_, was, now) => {
      rules.keeps_contradictions(unsealed.case_in(was), unsealed.case_in(now))
    })

    kept_showing = tx.keeps_rule("a day still shows its worst contradiction", shows_contradictions)
    proved require kept_showing

    only_reviews_settle = cases.all_changes(before.cases, (key, was, now) => {
      reviewed = rules.days_reviewed(before, after, key)
      rules.keeps_outcomes(unsealed.case_in(was), unsealed.case_in(now), reviewed: reviewed)
    })

    kept_outcomes =
      tx.keeps_rule("only a review of a day closes it or calls off its visit", only_reviews_settle)
    proved require kept_outcomes

    applies_reviews = reviews.all_changes(before.reviews, (key, _, now) => {
      (week, mine_id, number) = key
      updated = unsealed.case_in(cases.get((week, mine_id)))
      number == before.reviews.count_under((week, mine_id))
        and now is some(row)
        and rules.settles_its_days(unsealed.open(row), updated)
    })

    kept_applying =
      tx.keeps_rule("a new review comes last, and its days get its outcome", applies_reviews)
    proved require kept_applying

    own_reviews = reviews.all_changes(before.reviews, (_, was, now) => {
      is_inspector
        and was is none
        and now is some(row)
        and unsealed.open(row).inspector_id == tx.user_id
    })

    kept_reviews = tx.keeps_rule("a review is an inspector's own, and never changes", own_reviews)
    proved require kept_reviews

    is_impartial = reviews.all_changes(before.reviews, (key, _, _) => {
      not rules.has_filed(before, tx.user_id, (key.0, key.1))
    })

    kept_impartial = tx.keeps_rule("nobody reviews a week for which they filed", is_impartial)
    proved require kept_impartial

    is_no_signer = reviews.all_changes(before.reviews, (key, _, _) => {
      not rules.has_signed_off(before, tx.user_id, (key.0, key.1))
    })

    kept_signers_out = tx.keeps_rule("nobody reviews a week that they signed off", is_no_signer)
    proved require kept_signers_out

    is_sealed = cases.all_new_values(before.cases, row => row.owner, owner => owner == inspectorate)
      and reviews.all_new_values(before.reviews, row => row.owner, owner => owner == inspectorate)
    kept_sealed = tx.keeps_rule("cases and reviews belong to the inspectorate", is_sealed)
    proved require kept_sealed

    // Reminders.
    own_reminders = reminders.all_changes(before.reminders, (_, was, now) => {
      is_inspector
        and was is none
        and now is some(row)
        and row.owner == inspectorate
        and unsealed.open(row).inspector_id == tx.user_id
    })

    kept_reminders =
      tx.keeps_rule("a reminder is an inspector's own, and never changes", own_reminders)
    proved require kept_reminders

    asks_for_blanks = reminders.all_changes(before.reminders, (key, _, now) => {
      now is some(row)
        and rules.are_unreported_days(before, (key.0, key.1), unsealed.open(row).days)
    })

    kept_asking = tx.keeps_rule("a reminder asks for all the unreported days", asks_for_blanks)
    proved require kept_asking

    only_due_weeks =
      reminders.all_changes(before.reminders, (key, _, _) => rules.has_ended(key.0, tx.now))
    tx.guard_rule("nobody is reminded of a week that hasn't ended", only_due_weeks)
  }

  // A release also tests this on the rows that it starts with, so a change to how days are compared
  // can't leave old findings in place.
  fn invariants(before: State, after: State, edit checks: saved_state.Checks) {
    State { reports, cases, .. } = after
    matches_reports = cases.all_changes(before.cases, (key, was, now) => {
      rules.keeps_findings(unsealed.case_in(was), unsealed.case_in(now))
        or rules.case_matches_reports(after, key)
    })
      and reports.all_changes(
        before.reports,
        (key, _, _) => rules.case_matches_reports(after, (key.0, key.1)),
      )
    kept_findings = checks.keeps_rule("a day's finding is what its reports show", matches_reports)
    proved require kept_findings
  }
}
