// What the server saves, and the rules that it follows. Rows are held in memory, and each change is
// synced to a log on disk before the reply is sent.
import unicode
import server/members
import server/private_rows { Private }
import server/saved_state
import server/store
import ../share/findings { Shelf }
import ../share/register { CompanyKind, ContractorDates, MineDates, Name }
import ../share/weeks { Day, Week }
import ./allowance { Tally }
import ./case { Case, CaseKey, Review, ReviewKey }
import ./lookalikes { look_of }
import ./reminder { Reminder, ReminderKey }
import ./report { Report, ReportKey }
import ./roles { Role }
import ./rules
import ./sign_off { SignOff, SignOffKey, Signed }
import ./unsealed

pub data Company { name: Name, kind: CompanyKind }

// `name` gives the order of the lists, and `look` finds the names that a new one would clash with.
// Neither can do both jobs. A look drops spaces and invisible characters that the order goes by,
// and it can't be unique, since names that were registered before it was checked may share one.
pub data CompanyIndexes { name: store.Index<Text>, look: store.Index<Text> }

pub CompanyIndexes is store.Indexes<Text, Company> {
  fn add_keys(edit self, _id: Text, company: Company) {
    @name.add_unique(unicode.name_key(company.name))
    @look.add(look_of(company.name))
  }
}

// Only mines.stet converts this to and from `MineDetails`, which says why there are both.
pub data Mine { name: Name, district: Name, operator_id: Text, first_day: Day, last_day: Day? }

pub fn Mine.dates(self) -> MineDates { MineDates { first_day: @first_day, last_day: @last_day } }

// A mine has the same two indexes as a company, for the same reasons.
pub data MineIndexes { name: store.Index<Text>, look: store.Index<Text> }

pub MineIndexes is store.Indexes<Text, Mine> {
  fn add_keys(edit self, _id: Text, mine: Mine) {
    @name.add_unique(unicode.name_key(mine.name))
    @look.add(look_of(mine.name))
  }
}

// This finds a company's reports on a mine, by their two ids.
pub data ReportIndexes { mine: store.Index<(Text, Text)> }

pub ReportIndexes is store.Indexes<ReportKey, Private<Report>> {
  fn add_keys(edit self, key: ReportKey, _report: Private<Report>) {
    (_, mine_id, company_id) = key
    @mine.add((company_id, mine_id))
  }
}

pub type ReportTable = store.Table<ReportKey, Private<Report>, store.InMemory, ReportIndexes>

pub data CaseIndexes { shelf: store.Index<Text> }

pub CaseIndexes is store.Indexes<CaseKey, Private<Case>> {
  fn add_keys(edit self, _key: CaseKey, stored: Private<Case>) {
    claim every shelf: Shelf {
      @shelf.has(shelf.name) == ((old @shelf).has(shelf.name) or unsealed.open(stored).is_on(shelf))
    }

    for shelf in Shelf.all {
      if stored.read_for_index(@shelf).is_on(shelf) { @shelf.add(shelf.name) }
    }
  }
}

pub type State {
  // By user id. Show these to others, and not email addresses.
  pub names: store.Table<Text, Name> = store.Table(),
  pub companies: store.Table<Text, Company, store.InMemory, CompanyIndexes> = store.Table(),
  pub employers: store.Table<Text, Text> = store.Table(),  // a reporter's company, by user id
  pub mines: store.Table<Text, Mine, store.InMemory, MineIndexes> = store.Table(),

  // By company id. They're kept apart from the companies, since no other company may know them.
  pub contractor_dates: store.Table<Text, ContractorDates> = store.Table(),

  // Each belongs to the company that filed it.
  pub reports: ReportTable = store.Table(),
  pub tallies: store.Table<Text, Tally> = store.Table(),  // by user id
  pub sign_offs: store.Table<SignOffKey, Private<SignOff>> = store.Table(),

  // Each week that a contractor has ever signed off, by its id. This is saved so that finding the
  // weeks that are due doesn't take a look at every mine in each.
  pub signed_weeks: store.Table<(Text, Week), Signed> = store.Table(),

  // These follow from the reports and the reviews. They're saved so that listing the open ones
  // doesn't take longer with each year of reports.
  pub cases: store.Table<CaseKey, Private<Case>, store.InMemory, CaseIndexes> = store.Table(),
  pub reviews: store.Table<ReviewKey, Private<Review>> = store.Table(),

  pub reminders: store.Table<ReminderKey, Private<Reminder>> = store.Table(),

  // Whether backfill.stet has been through the cases.
  pub has_earlier_findings: Bool = false,
}

pub State is store.Tables

pub fn State.has_reported(self, company_id: Str, mine_id: Str) -> Bool {
  @reports.count_by(it => it.mine, (company_id, mine_id)) > 0
}

pub fn State.sign_off_count(self, company_id: Str, week: Week) -> Int {
  @sign_offs.count_under((company_id, week))
}

// Whether a sign-off stands.
pub fn State.is_signed_off(self, company_id: Str, week: Week) -> Bool {
  @signed_weeks.get((company_id, week)) is some(:with_work | :no_work)
}

pub const database = saved_state.Database<State>.new()

// Users sign in with an email address that they've shown is theirs. Their session is in a cookie.
pub const store_options: saved_state.Options = saved_state.Options {
  members: members.Options {
    token_transport: :cookie,
    names: :confirmed_emails,
    top_role: Role.admin.rank(),  // so that an admin who leaves can be removed by another
  },
}

pub State is saved_state.Stored {
  keeps_members = true
  keeps_jobs = true
  staff_role = Role.inspector.rank()  // The lowest rank for an export that takes `Staff`.

  // This runs after every change. If a rule is broken, nothing is saved, and the log names the
  // first. The numbers are those in NOTES.md. Rules about what's shown, sent or refused are
  // checked elsewhere:
  //
  // - rule 5, rule 6: access.stet, as privacy.stet proves
  // - rule 7, rule 9, as far as they're about the form: the claims of `reports.file`, and
  //   report_form.tests and colleagues.tests
  // - rule 12: the claims of `reviews.record` and `sign_offs.sign`, and decisions.tests
  // - rule 16, rule 17, as far as they're about what the signer saw: the claims in sign_offs.stet
  // - rule 19: the claims in reminder_mail.stet
  // - rule 22: the claims of `Reminding.save`, in reminders.stet
  fn rules(before: State, after: State, edit tx: saved_state.Tx) {
    // A new table won't compile until it's listed here, as a reminder to give it rules.
    State {
      names: _,
      companies: _,
      employers: _,
      mines: _,
      contractor_dates: _,
      reports: _,
      tallies: _,
      sign_offs: _,
      signed_weeks: _,
      cases: _,
      reviews: _,
      reminders: _,
      has_earlier_findings: _,
    } = after

    // In rules/register.stet, for NOTES.md's table of who does what, and its rules on the register.
    rules.only_inspectors_name_others(before, after, edit tx)
    rules.only_inspectors_change_the_register(before, after, edit tx)
    rules.company_stays_as_its_kind(before, after, edit tx)
    rules.mine_stays_with_an_operator(before, after, edit tx)
    rules.new_name_looks_like_no_other(before, after, edit tx)
    rules.only_contractors_are_asked_to_sign_off(before, after, edit tx)
    rules.only_inspectors_link(before, after, edit tx)
    rules.mine_keeps_a_reporting_operator(before, after, edit tx)

    // In rules/reports.stet.
    rules.only_own_people_file(before, after, edit tx)               // rule 7
    rules.amendment_keeps_the_original(before, after, edit tx)       // rule 9
    rules.operator_changes_no_outside_day(before, after, edit tx)    // rule 8
    rules.nobody_reports_a_future_day(before, after, edit tx)        // rule 8
    rules.nobody_files_over_their_allowance(before, after, edit tx)  // README.md's limits

    // In rules/sign_offs.stet.
    rules.only_own_people_sign_off(before, after, edit tx)               // rule 16
    rules.sign_off_comes_last_and_never_changes(before, after, edit tx)  // rule 18
    rules.nobody_signs_off_early(before, after, edit tx)                 // rule 16
    rules.sign_off_stands_where_none_stood(before, after, edit tx)       // rule 17
    rules.only_a_sign_off_signs_a_week(before, after, edit tx)           // rule 17
    rules.version_ends_its_sign_off(before, after, edit tx)              // rule 17
    rules.version_counts_sign_offs_and_says_why(before, after, edit tx)  // rule 17

    // In rules/cases.stet.
    rules.amending_a_reviewed_day_reopens_it(before, after, edit tx)    // rule 10
    rules.only_a_changed_day_is_reopened(before, after, edit tx)        // rule 10, rule 18
    rules.amended_finding_leaves_a_trace(before, after, edit tx)        // rule 14
    rules.no_contradiction_or_trace_is_dropped(before, after, edit tx)  // rule 14
    rules.day_shows_its_worst_contradiction(before, after, edit tx)     // rule 14

    // In rules/reviews.stet.
    rules.only_a_review_closes_a_day(before, after, edit tx)               // rule 10, rule 13
    rules.review_comes_last_and_gives_its_outcome(before, after, edit tx)  // rule 13
    rules.review_is_an_inspectors_own(before, after, edit tx)              // rule 11
    rules.nobody_reviews_their_own_filing(before, after, edit tx)          // rule 15
    rules.nobody_reviews_their_own_sign_off(before, after, edit tx)        // rule 15

    // In rules/reminders.stet.
    rules.reminder_is_an_inspectors_own(before, after, edit tx)      // rule 20
    rules.reminder_asks_for_unreported_days(before, after, edit tx)  // rule 21
    rules.nobody_is_reminded_early(before, after, edit tx)           // rule 21

    // This is for rule 6. It's written out because this function needs a `proved require` of its
    // own, or the others' would have to be proved here, of any change, and not of each mutation.
    holds = rules.are_the_inspectorates(before, after)
    kept = tx.keeps_rule("cases and reviews belong to the inspectorate", holds)
    proved require kept
  }

  // A release also tests this on the rows that it starts with, so a change to how days are compared
  // can't leave old findings in place.
  fn invariants(before: State, after: State, edit checks: saved_state.Checks) {
    // With the claims in comparison.stet and docket_proof.stet, this gives rule 1, rule 2, rule 3
    // and rule 4.
    holds = rules.findings_match_reports(before, after)
    kept = checks.keeps_rule("a day's finding is what its reports show", holds)
    proved require kept
  }
}
