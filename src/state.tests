// These tests break each rule in `State.rules` on purpose. The mutations never do, so nothing else
// would notice if a rule were weakened or removed.
import time
import ../share/entries { Entry, Note }
import ../share/findings { DayCase, Finding, Outcome }
import ../share/weeks { Weekday }
import ./case { inspectorate }
import ./reconcile
import ./report { Version }
import ./scenes/steps { days }

fn sample_state() -> State {
  var sample = State {}
  sample.companies.insert("orecorp", Company { name: "Orecorp", kind: :operator })
  sample.companies.insert("haulco", Company { name: "Haulco", kind: :contractor })
  sample.companies.insert("rival", Company { name: "Rival", kind: :operator })
  sample.employers.insert("rita", "rival")
  sample.mines.insert("osprey", saved_mine("orecorp", "Osprey"))
  sample.mines.insert("kestrel", saved_mine("orecorp"))
  sample.employers.insert("olga", "orecorp")
  sample.employers.insert("hal", "haulco")
  sample.employers.insert("hana", "haulco")
  sample.tallies.insert("hana", tally_of(2_000))

  // Monday and Tuesday are contradicted and need a visit.
  for day in [Weekday.monday, :tuesday] {
    add_version(edit sample, "orecorp", "olga", Entry { status: :idle }, day: day)
    add_version(edit sample, "haulco", "hal", Entry { work: [:drilling] }, day: day)
    add_review(edit sample, "ines", :needs_visit, day: day)
  }

  // All that Osprey's case has is a finding that was amended away.
  var amended_away = Case {}
  amended_away.days[6].had_finding_amended = true
  sample.cases.insert((week, "osprey"), Private(inspectorate, amended_away))
  sample
}

const week: Week = time.Date { year: 2027, month: 2, day: 22 }

// It's noon on the week's Wednesday.
const now = week.start_of_day() + 60h

// Saves a version of a report on Kestrel, without any of a mutation's checks.
fn add_version(
  edit db: State,
  company_id: Str,
  author_id: Str,
  entry: Entry,
  day: Weekday = :monday,
  note: Note = "",
  sign_offs_before: Int = 0,
) {
  report = unsealed.report_in(db.reports.get((week, "kestrel", company_id)))
  var entries = report.entries()
  entries[Int(day)] = entry
  updated = report.with_version(Version { entries, note, author_id, at: now, sign_offs_before })
  db.reports.put((week, "kestrel", company_id), Private(company_id, updated))
  db.tallies.put(author_id, tally_of(allowance.used(db.tallies.get(author_id), now) + 1))
  reconcile.after_filing(edit db, (week, "kestrel"), report, updated)
}

fn tally_of(count: Int) -> Tally { Tally { day: time.date(now), count } }

fn review_of(day: Weekday, inspector_id: Str, outcome: Outcome) -> Review {
  Review { days: [day], outcome, remarks: "Seen", inspector_id, at: now }
}

fn add_review(edit db: State, inspector_id: Str, outcome: Outcome, day: Weekday = :monday) {
  key: CaseKey = (week, "kestrel")
  review = review_of(day, inspector_id, outcome)
  db.cases.put(key, Private(inspectorate, unsealed.case_in(db.cases.get(key)).after_review(review)))
  db.reviews.insert((week, "kestrel", db.reviews.size()), Private(inspectorate, review))
}

fn saved_mine(operator_id: Str, name: Name = "Kestrel") -> Mine {
  first_day = time.Date { year: 2027, month: 1, day: 4 }
  Mine { name, district: "North", operator_id, first_day, last_day: none }
}

// Returns the name of the first rule that stops `user_id` making this edit. Ines is the only
// inspector.
fn broken_rule(user_id: Str, make_edit: fn(edit State)) -> Text? {
  broken_rule_in(sample_state(), user_id, make_edit)
}

fn broken_rule_in(before: State, user_id: Str, make_edit: fn(edit State)) -> Text? {
  role: Role = if user_id == "ines" { :inspector } else { :reporter }
  var after = copy before, tx = saved_state.fake_tx(user_id, now, role.rank())
  make_edit(edit after)
  saved_state.run_rules(before, after, edit tx)
  tx.broken_rule.map(rule => "{rule.text()}")
}

fn is_allowed(user_id: Str, make_edit: fn(edit State)) -> Bool {
  broken_rule(user_id, make_edit) is none
}

// An edit may break several rules, so this takes part of the name of the one that's being tested.
fn breaks(rule: Str, user_id: Str, make_edit: fn(edit State)) -> Bool {
  broken_rule(user_id, make_edit) is some(name) and name.contains(rule)
}

test "only an inspector sets someone else's name" {
  expect is_allowed(each("olga", "ines"), db => db.names.put("olga", "Olga"))
  expect not is_allowed("dan", db => db.names.put("olga", "Olga"))
}

test "only an inspector changes the register" {
  (id, company) = (each("orecorp", "new"), Company { name: "Minecorp", kind: :operator })
  expect is_allowed("ines", db => db.companies.put(id, company))
  expect not is_allowed("olga", db => db.companies.put(id, company))
  expect is_allowed("ines", db => db.mines.put("kestrel", saved_mine("orecorp", "Falcon")))
  expect not is_allowed("olga", db => db.mines.put("kestrel", saved_mine("orecorp", "Falcon")))
}

test "only an inspector gives dates, and only to a contractor" {
  dates = ContractorDates { first_day: week, last_day: none }
  expect is_allowed("ines", db => db.contractor_dates.put("haulco", dates))
  expect breaks("changes the register", "hal", db => db.contractor_dates.put("haulco", dates))
  id = each("orecorp", "nobody")
  expect breaks("only a contractor", "ines", db => db.contractor_dates.put(id, dates))
}

test "a company stays in the register, as the same kind" {
  as_contractor = Company { name: "Orecorp", kind: :contractor }
  expect not is_allowed("ines", db => db.companies.put("orecorp", as_contractor))
  expect not is_allowed("ines", db => db.companies.remove("orecorp"))
}

test "a mine stays in the register, with an operator" {
  expect not is_allowed("ines", db => db.mines.put("kestrel", saved_mine(each("haulco", "nobody"))))
  expect not is_allowed("ines", db => db.mines.remove("kestrel"))
}

test "a new name looks like no other, but one that's there may stay" {
  var before = sample_state()
  before.mines.insert("twin", saved_mine("orecorp", "Kes\u{200b}trel"))
  before.companies.insert("twin", Company { name: "Haul\u{200b}co", kind: :contractor })
  (id, name) = each(("new", "Osp\u{ad}rey"), ("twin", "Osp\u{ad}rey"), ("twin", "Kes\u{ad}trel"))
  rule = "a new name looks like no other in the register"
  expect broken_rule_in(before, "ines", db => db.mines.put(id, saved_mine("orecorp", name))) == rule
  rival = Company { name: "Ri\u{ad}val", kind: :contractor }
  expect broken_rule_in(before, "ines", db => db.companies.put(id, rival)) == rule
  moved = saved_mine("rival", "Kes\u{200b}trel")
  expect broken_rule_in(before, "ines", db => db.mines.put("twin", moved)) is none
}

test "only an inspector links someone to a company" {
  expect is_allowed("ines", db => db.employers.put("hal", "orecorp"))
  expect not is_allowed(each("hal", "olga"), db => db.employers.put("hal", "orecorp"))
  expect not is_allowed("olga", db => db.employers.remove("hal"))
}

test "a mine keeps an operator that has reported" {
  expect is_allowed("ines", db => db.mines.put("osprey", saved_mine("rival", "Osprey")))
  expect not is_allowed("ines", db => db.mines.put("kestrel", saved_mine("rival")))
}

test "only a company's own people file its reports" {
  (hauling, working) = (Entry { work: [:hauling] }, Entry { status: :working })
  expect is_allowed("hal", db => add_version(edit db, "haulco", "hal", hauling))
  expect not is_allowed("hal", db => add_version(edit db, "haulco", "olga", hauling))
  expect not is_allowed("hal", db => add_version(edit db, "haulco", "hal", working))
  expect not is_allowed("rita", db => add_version(edit db, "rival", "rita", working))
  outsider = each("hal", "rita", "ines", "nobody")
  expect not is_allowed(outsider, db => add_version(edit db, "orecorp", outsider, working))
}

test "an amendment keeps the original" {
  working = Entry { status: :working }
  expect is_allowed("olga", db => add_version(edit db, "orecorp", "olga", working))
  expect not is_allowed(each("olga", "ines"), db => db.reports.remove((week, "kestrel", "orecorp")))
  versions = each(1, 2)
  expect not is_allowed("olga", db => {
    db.reports.remove((week, "kestrel", "orecorp"))
    for _ in 0..versions { add_version(edit db, "orecorp", "olga", working) }
  })
}

test "an operator changes no day outside the mine's dates, but a contractor may" {
  // Only one of the days that have begun is left to the mine.
  (own_day, changed) = (each(Weekday.all[..3]), each(Weekday.all[..3]))
  date = weeks.date_of(week, own_day)
  var before = sample_state()
  before.mines.put("kestrel", Mine { ..saved_mine("orecorp"), first_day: date, last_day: date })

  entry = if changed is :wednesday {
    Entry { status: :idle }
  } else {
    each(Entry { status: :working }, Entry {})
  }

  broken = broken_rule_in(
    before,
    "olga",
    db => add_version(edit db, "orecorp", "olga", entry, day: changed),
  )
  expect broken.map(rule => rule.contains("mine's dates"))
    == if changed == own_day { none } else { true }

  hauling = Entry { work: [:hauling] }
  expect broken_rule_in(before, "hal", db => {
    add_version(edit db, "haulco", "hal", hauling, day: changed)
  }) is none
}

test "nobody reports on a day that hasn't begun" {
  idle = Entry { status: :idle }
  expect is_allowed("olga", db => add_version(edit db, "orecorp", "olga", idle, day: :wednesday))
  expect not is_allowed("olga", db => add_version(edit db, "orecorp", "olga", idle, day: :friday))
}

test "nobody files more than their allowance, or resets it" {
  hauling = Entry { work: [:hauling] }
  expect breaks("allowance", "hana", db => add_version(edit db, "haulco", "hana", hauling))
  expect breaks("allowance", each("hana", "ines"), db => db.tallies.remove("hana"))
  expect breaks("allowance", "hal", db => {
    uncounted = copy db.tallies
    add_version(edit db, "haulco", "hal", hauling)
    db.tallies = uncounted
  })
}

fn edit_day(edit db: State, day: Weekday, make_edit: fn(edit DayCase)) {
  var saved = unsealed.case_in(db.cases.get((week, "kestrel")))
  make_edit(edit saved.days[Int(day)])
  db.cases.put((week, "kestrel"), Private(inspectorate, saved))
}

test "a day's finding is what its reports show" {
  expect breaks("what its reports show", "ines", db => {
    edit_day(edit db, :wednesday, day => { day.finding = :silent_mine })
  })

  expect breaks("what its reports show", "hal", db => {
    out_of_date = copy db.cases
    add_version(edit db, "haulco", "hal", Entry { work: [:hauling] }, day: :wednesday)
    db.cases = out_of_date
  })
}

test "amending a day after its review reopens it" {
  is_reopened = each(true, false)
  expect is_reopened == is_allowed("olga", db => {
    add_version(edit db, "orecorp", "olga", Entry { status: :working })
    edit_day(edit db, :monday, day => { day.is_reopened = is_reopened })
  })
}

test "an amendment reopens no other day" {
  expect breaks("only reopened by", "olga", db => {
    add_version(edit db, "orecorp", "olga", Entry { status: :working })
    edit_day(edit db, :tuesday, day => { day.is_reopened = true })
  })

  expect breaks("only reopened by", each("olga", "ines"), db => {
    edit_day(edit db, :monday, day => { day.is_reopened = true })
  })
}

test "a finding that's amended away leaves a trace" {
  (company_id, user_id, entry) =
    each(("orecorp", "olga", Entry { status: :working }), ("haulco", "hal", Entry {}))
  expect is_allowed(user_id, db => add_version(edit db, company_id, user_id, entry))
  expect breaks("leaves a trace", user_id, db => {
    add_version(edit db, company_id, user_id, entry)
    edit_day(edit db, :monday, day => { day.had_finding_amended = false })
  })
}

test "a silent day needs a trace if its work is taken back, but not if the mine fills it in" {
  var silent = Case {}
  silent.days[6].finding = :silent_mine
  expect not rules.traces_amended_findings(silent, Case {}, days("......h"), days("......."))
  expect rules.traces_amended_findings(silent, Case {}, days("......."), days("......W"))
  expect rules.keeps_traces(silent, Case {})
}

test "a case whose finding was amended away is never dropped" {
  user_id = each("olga", "ines")
  expect breaks("ever dropped", user_id, db => db.cases.remove((week, "osprey")))
  expect breaks("ever dropped", user_id, db => {
    db.cases.put((week, "osprey"), Private(inspectorate, Case {}))
  })
}

test "a contradiction is never dropped, even if no report was amended" {
  expect breaks("ever dropped", "ines", db => {
    edit_day(edit db, :monday, day => { day.finding = none })
  })
}

test "a day still shows its worst contradiction" {
  entry = each(Entry { status: :working }, Entry { status: :maintenance }, Entry {})
  expect is_allowed("olga", db => add_version(edit db, "orecorp", "olga", entry))
  expect breaks("worst contradiction", "olga", db => {
    add_version(edit db, "orecorp", "olga", entry)
    edit_day(edit db, :monday, day => { day.earlier_finding = none })
  })
}

test "an earlier finding is never removed or made milder" {
  (worst, milder) = each<(Finding, Finding?)>(
    (Finding.work_while_idle, some(Finding.production_in_maintenance)),
    (Finding.work_while_idle, none),
    (Finding.production_in_maintenance, none),
  )
  var before = sample_state()
  edit_day(edit before, :sunday, day => { day.earlier_finding = worst })
  broken = broken_rule_in(before, each("olga", "ines"), db => {
    edit_day(edit db, :sunday, day => { day.earlier_finding = milder })
  })

  expect broken is some(rule) and rule.contains("worst contradiction")
}

test "only a review closes a day or calls off a visit" {
  expect is_allowed("ines", db => add_review(edit db, "ines", :explained))
  outcome = each(some(Outcome.explained), none)
  expect breaks("only a review of a day", each("olga", "ines"), db => {
    edit_day(edit db, :monday, day => { day.outcome = outcome })
  })
}

test "a review of one day doesn't call off another's visit" {
  expect breaks("only a review of a day", "ines", db => {
    add_review(edit db, "ines", :explained)
    edit_day(edit db, :tuesday, day => { day.outcome = :explained })
  })
}

test "the days that a review names get its outcome" {
  outcome = each(Outcome.needs_visit, :visited)
  expect breaks("its days get its outcome", "ines", db => {
    add_review(edit db, "ines", :explained)
    edit_day(edit db, :monday, day => { day.outcome = outcome })
  })
}

test "a new review comes after the others" {
  review = Private(inspectorate, review_of(:monday, "ines", :needs_visit))
  expect is_allowed("ines", db => db.reviews.put((week, "kestrel", 2), review))
  number = each(-1, 3)
  expect breaks("comes last", "ines", db => db.reviews.put((week, "kestrel", number), review))
}

test "a day that was reopened isn't closed without a review" {
  reopened = Case { days: List.filled(7, DayCase { outcome: :explained, is_reopened: true }) }
  closed = Case { days: List.filled(7, DayCase { outcome: :explained }) }
  expect rules.keeps_outcomes(closed, reopened) and not rules.keeps_outcomes(reopened, closed)
  expect rules.keeps_outcomes(reopened, closed, reviewed: Weekday.all)
  expect not rules.keeps_outcomes(reopened, closed, reviewed: Weekday.all[1..])

  review = review_of(:monday, "ines", :explained)
  expect rules.settles_its_days(review, closed) and not rules.settles_its_days(review, reopened)
}

test "a review is an inspector's own, and never changes" {
  expect not is_allowed(each("olga", "ines"), db => add_review(edit db, "olga", :explained))
  expect not is_allowed("ines", db => db.reviews.remove((week, "kestrel", 0)))
  rewritten = Private(inspectorate, review_of(:monday, "ines", :explained))
  expect not is_allowed("ines", db => db.reviews.put((week, "kestrel", 0), rewritten))
}

test "nobody reviews a week for which they filed, even if a colleague's version has replaced theirs" {
  (company_id, colleague, entry) = each(
    ("orecorp", "olga", Entry { status: :idle }),
    ("haulco", "hal", Entry { work: [:hauling] }),
  )
  var before = sample_state()
  add_version(edit before, company_id, "ines", entry, day: :wednesday)
  add_version(edit before, company_id, colleague, Entry {}, day: :wednesday)
  broken = broken_rule_in(before, "ines", db => add_review(edit db, "ines", :explained))
  expect broken is some(rule) and rule.contains("for which they filed")
}

test "cases and reviews belong to the inspectorate" {
  review = Private("orecorp", review_of(:monday, "ines", :needs_visit))
  expect breaks("the inspectorate", "ines", db => db.reviews.put((week, "kestrel", 2), review))
  opened = Private("orecorp", Case {})
  expect breaks("the inspectorate", "ines", db => db.cases.put((week, "merlin"), opened))
}

// ## Sign-offs

const ended: Week = time.Date { year: 2027, month: 2, day: 15 }

// Saves a sign-off, without any of a mutation's checks.
fn add_sign_off(edit db: State, company_id: Str, signer_id: Str, of: Week = ended) {
  key: SignOffKey = (company_id, of, db.sign_off_count(company_id, of))
  db.sign_offs.insert(key, Private(company_id, SignOff { signer_id, at: now }))
  db.signed_weeks.put((company_id, of), :no_work)
  db.tallies.put(signer_id, tally_of(allowance.used(db.tallies.get(signer_id), now) + 1))
}

// Like `breaks`, once Hal has signed off the sample's week and the one before.
fn breaks_signed(rule: Str, user_id: Str, make_edit: fn(edit State)) -> Bool {
  broken_rule_in(signed_state(), user_id, make_edit) is some(name) and name.contains(rule)
}

fn signed_state() -> State {
  var signed = sample_state()
  for of in [ended, week] { add_sign_off(edit signed, "haulco", "hal", of: of) }
  signed
}

test "only a contractor's own people sign off its weeks" {
  expect is_allowed("hal", db => add_sign_off(edit db, "haulco", "hal"))
  (user_id, company_id) = each(("olga", "orecorp"), ("olga", "haulco"), ("ines", "haulco"))
  expect breaks("own people sign", user_id, db => add_sign_off(edit db, company_id, user_id))
  (owner, signer_id) = each(("haulco", "hana"), ("orecorp", "hal"))
  expect breaks("own people sign", "hal", db => {
    add_sign_off(edit db, "haulco", "hal")
    db.sign_offs.put(("haulco", ended, 0), Private(owner, SignOff { signer_id, at: now }))
  })
}

test "a sign-off counts toward the allowance" {
  expect breaks("allowance", "hana", db => add_sign_off(edit db, "haulco", "hana"))
  expect breaks("allowance", "hal", db => {
    uncounted = copy db.tallies
    add_sign_off(edit db, "haulco", "hal")
    db.tallies = uncounted
  })
}

test "a sign-off comes last, and is never changed or removed" {
  other = Private("haulco", SignOff { signer_id: "hal", at: now + 1h })
  expect breaks_signed("never changes", "hal", db => db.sign_offs.put(("haulco", ended, 0), other))
  expect breaks_signed("never changes", "hal", db => {
    db.sign_offs.put(("haulco", ended, 2), other)
    db.tallies.put("hal", tally_of(allowance.used(db.tallies.get("hal"), now) + 1))
  })

  expect breaks_signed("own people sign", "hal", db => {
    db.sign_offs.remove(("haulco", ended, 0))
    db.tallies.put("hal", tally_of(allowance.used(db.tallies.get("hal"), now) - 1))
  })
}

test "nobody signs off a week that hasn't ended anywhere" {
  expect breaks("hasn't ended", "hal", db => add_sign_off(edit db, "haulco", "hal", of: week))
  expect rules.has_ended(ended, week.start_of_day() - 14h)
  expect not rules.has_ended(ended, week.start_of_day() - 14h - 1ms)
}

test "a new sign-off stands, where none stood" {
  expect breaks_signed("where none stood", "hal", db => add_sign_off(edit db, "haulco", "hal"))
  expect breaks("where none stood", "hal", db => {
    add_sign_off(edit db, "haulco", "hal")
    db.signed_weeks.remove(("haulco", ended))
  })
}

test "only a sign-off has a week signed off, and none is forgotten" {
  user_id = each("hal", "ines")
  key: (Text, Week) = ("haulco", ended)
  expect breaks("only a sign-off", user_id, db => db.signed_weeks.put(key, each(Signed.all)))
  expect breaks_signed("only a sign-off", user_id, db => db.signed_weeks.remove(key))
  expect breaks_signed("only a sign-off", user_id, db => db.signed_weeks.put(key, :with_work))
}

fn add_hauling(edit db: State, note: Note, sign_offs_before: Int, signed: Signed) {
  entry = Entry { work: [:hauling] }
  add_version(edit db, "haulco", "hal", entry, note: note, sign_offs_before: sign_offs_before)
  db.signed_weeks.put(("haulco", week), signed)
}

test "a new version ends its week's sign-off, counts it, and says why" {
  expect broken_rule_in(signed_state(), "hal", db => {
    add_hauling(edit db, "Forgotten", 1, :changed_since)
  }) is none

  expect breaks_signed("ends its", "hal", db => add_hauling(edit db, "Forgotten", 1, :no_work))
  (note, count) = each((" ", 1), ("Forgotten", 0), ("Forgotten", 2))
  expect breaks_signed("says why", "hal", db => add_hauling(edit db, note, count, :changed_since))
}

test "a sign-off alters no finding, and reopens no day" {
  expect breaks("what its reports show", "hal", db => {
    add_sign_off(edit db, "haulco", "hal")
    edit_day(edit db, :wednesday, day => { day.finding = :silent_mine })
  })

  expect breaks("only reopened by", "hal", db => {
    add_sign_off(edit db, "haulco", "hal")
    edit_day(edit db, :monday, day => { day.is_reopened = true })
  })
}

test "nobody reviews a week that they signed off, for a contractor that reported on the mine" {
  (company_id, of) = each(("haulco", week), ("haulco", ended), ("absent", week))
  var before = sample_state()
  add_sign_off(edit before, company_id, "ines", of: of)
  add_sign_off(edit before, company_id, "hal", of: of)
  broken = broken_rule_in(before, "ines", db => add_review(edit db, "ines", :explained))
  expect broken.map(rule => rule.contains("that they signed off"))
    == if company_id == "haulco" and of == week { true } else { none }
}

// ## Reminders

// Saves a reminder for Kestrel, without any of a mutation's checks.
fn add_reminder(
  edit db: State,
  inspector_id: Str,
  asked: List<Weekday> = Weekday.all,
  of: Week = ended,
  owner: Str = inspectorate,
) {
  reminder = Reminder { days: asked, inspector_id, at: now }
  db.reminders.put((of, "kestrel", time.date(now)), Private(owner, reminder))
}

test "a reminder is an inspector's own" {
  expect is_allowed("ines", db => add_reminder(edit db, "ines"))
  (user_id, sender_id, owner) = each(
    ("olga", "olga", inspectorate),
    ("ines", "ivan", inspectorate),
    ("ines", "ines", "orecorp"),
  )
  expect breaks("a reminder is", user_id, db => add_reminder(edit db, sender_id, owner: owner))
}

test "a day's reminder is never replaced or removed" {
  var before = sample_state()
  add_reminder(edit before, "ivan")
  is_removed = each(true, false)
  broken = broken_rule_in(before, "ines", db => {
    db.reminders.remove((ended, "kestrel", time.date(now)))
    if not is_removed { add_reminder(edit db, "ines") }
  })

  expect broken is some(rule) and rule.contains("a reminder is")
}

test "a reminder asks for all the unreported days, and only once the week has ended" {
  // Monday and Tuesday are reported, only Wednesday is silent, and the mine closes on Thursday.
  var before = sample_state()
  add_version(edit before, "haulco", "hal", Entry { work: [:hauling] }, day: :wednesday)
  before.mines.put("kestrel", Mine {
    ..saved_mine("orecorp"),
    last_day: weeks.date_of(week, :thursday),
  })

  (count, first, refusal) = each(
    (1, 2, "all the unreported days"),
    (3, 1, "all the unreported days"),
    (3, 2, "all the unreported days"),
    (2, 2, "hasn't ended"),
  )
  asked = Weekday.all[first..first + count]
  broken =
    broken_rule_in(before, "ines", db => add_reminder(edit db, "ines", asked: asked, of: week))
  expect broken is some(rule) and rule.contains(refusal)
}
