// These tests break each rule in `State.rules` on purpose. The mutations never do, so nothing else
// would notice if a rule were weakened or removed.
import ../share/entries { Entry }
import ../share/weeks { Weekday }
import ../share/findings { DayCase, Outcome }
import ./reconcile
import ./report { Version }

import time

fn sample_state() -> State {
  var sample = State {}
  sample.companies.insert("orecorp", Company { name: "Orecorp", kind: :operator })
  sample.companies.insert("haulco", Company { name: "Haulco", kind: :contractor })
  sample.companies.insert("rival", Company { name: "Rival", kind: :operator })
  sample.employers.insert("rita", "rival")
  sample.mines.insert("osprey", mine_of("orecorp", "Osprey"))
  sample.mines.insert("kestrel", mine_of("orecorp"))
  sample.employers.insert("olga", "orecorp")
  sample.employers.insert("hal", "haulco")
  add_version(edit sample, "orecorp", "olga", Entry { status: :idle })
  add_version(edit sample, "haulco", "hal", Entry { work: [:drilling] })
  add_review(edit sample, "ines", :needs_visit)
  sample
}

const week: Week = time.Date { year: 2027, month: 2, day: 22 }

// It's noon on the week's Wednesday.
const now = week.start_of_day() + 60h

// Saves a version of a report on Kestrel, without any of a mutation's checks.
fn add_version(
  edit db: State,
  company_id: Str,
  author_id: Str,
  entry: Entry,
  day: Weekday = :monday,
) {
  report = unsealed.report_in(db.reports.get((week, "kestrel", company_id)))
  var days = report.entries()
  days[Int(day)] = entry
  updated = report.with_version(Version { entries: days, note: "", author_id, at: now })
  db.reports.put((week, "kestrel", company_id), Private(company_id, updated))
  reconcile.after_filing(edit db, (week, "kestrel"), report, updated)
}

fn review_of_monday(inspector_id: Str, outcome: Outcome) -> Review {
  Review { days: [:monday], outcome, remarks: "Seen", inspector_id, at: now }
}

fn add_review(edit db: State, inspector_id: Str, outcome: Outcome) {
  key: CaseKey = (week, "kestrel")
  review = review_of_monday(inspector_id, outcome)
  db.cases.put(key, Private(inspectorate, unsealed.case_in(db.cases.get(key)).after_review(review)))
  db.reviews.insert((week, "kestrel", db.reviews.size()), Private(inspectorate, review))
}

fn mine_of(operator_id: Str, name: Name = "Kestrel") -> Mine {
  first_day = time.Date { year: 2027, month: 1, day: 4 }
  Mine { name, district: "North", operator_id, first_day, last_day: none }
}

// Returns whether the rules let `user_id` make this edit. Ines is the only inspector.
fn is_allowed(user_id: Str, make_edit: fn(edit State)) -> Bool {
  before = sample_state()
  role: Role = if user_id == "ines" { :inspector } else { :reporter }
  var after = copy before, tx = saved_state.fake_tx(user_id, now, role.rank())
  make_edit(edit after)
  saved_state.run_rules(before, after, edit tx)
  tx.broken_rule is none
}

test "only an inspector sets someone else's name" {
  expect is_allowed(each("olga", "ines"), db => db.names.put("olga", "Olga"))
  expect not is_allowed("dan", db => db.names.put("olga", "Olga"))
}

test "only an inspector changes the register" {
  (id, company) = (each("orecorp", "new"), Company { name: "Minecorp", kind: :operator })
  expect is_allowed("ines", db => db.companies.put(id, company))
  expect not is_allowed("olga", db => db.companies.put(id, company))
  expect is_allowed("ines", db => db.mines.put("kestrel", mine_of("orecorp", "Falcon")))
  expect not is_allowed("olga", db => db.mines.put("kestrel", mine_of("orecorp", "Falcon")))
}

test "a company stays in the register, as the same kind" {
  as_contractor = Company { name: "Orecorp", kind: :contractor }
  expect not is_allowed("ines", db => db.companies.put("orecorp", as_contractor))
  expect not is_allowed("ines", db => db.companies.remove("orecorp"))
}

test "a mine stays in the register, with an operator" {
  expect not is_allowed("ines", db => db.mines.put("kestrel", mine_of(each("haulco", "nobody"))))
  expect not is_allowed("ines", db => db.mines.remove("kestrel"))
}

test "only an inspector links someone to a company" {
  expect is_allowed("ines", db => db.employers.put("hal", "orecorp"))
  expect not is_allowed(each("hal", "olga"), db => db.employers.put("hal", "orecorp"))
  expect not is_allowed("olga", db => db.employers.remove("hal"))
}

test "a mine keeps an operator that has reported" {
  expect is_allowed("ines", db => db.mines.put("osprey", mine_of("rival", "Osprey")))
  expect not is_allowed("ines", db => db.mines.put("kestrel", mine_of("rival")))
}

test "only a company's own people file its reports" {
  (hauling, working) = (Entry { work: [:hauling] }, Entry { status: :working })
  expect is_allowed("hal", db => add_version(edit db, "haulco", "hal", hauling))
  expect not is_allowed("hal", db => add_version(edit db, "haulco", "olga", hauling))
  expect not is_allowed("hal", db => add_version(edit db, "haulco", "hal", working))
  expect not is_allowed("rita", db => add_version(edit db, "rival", "rita", working))
  outsider = each("hal", "rita", "ines", "nobody")
  expect not is_allowed(outsider, db => add_version(edit db, "orecorp", outsider, working))
}

test "an amendment keeps the original" {
  working = Entry { status: :working }
  expect is_allowed("olga", db => add_version(edit db, "orecorp", "olga", working))
  expect not is_allowed(each("olga", "ines"), db => db.reports.remove((week, "kestrel", "orecorp")))
  versions = each(1, 2)
  expect not is_allowed("olga", db => {
    db.reports.remove((week, "kestrel", "orecorp"))
    for _ in 0..versions { add_version(edit db, "orecorp", "olga", working) }
  })
}

test "nobody reports on a day that hasn't begun" {
  idle = Entry { status: :idle }
  expect is_allowed("olga", db => add_version(edit db, "orecorp", "olga", idle, day: :wednesday))
  expect not is_allowed("olga", db => add_version(edit db, "orecorp", "olga", idle, day: :friday))
}

fn set_monday(edit db: State, day: DayCase) {
  var saved = unsealed.case_in(db.cases.get((week, "kestrel")))
  saved.days[0] = day
  db.cases.put((week, "kestrel"), Private(inspectorate, saved))
}

test "a day's finding is what its reports show" {
  expect not is_allowed("ines", db => set_monday(edit db, DayCase {
    finding: :silent_mine,
    outcome: :needs_visit,
  }))

  expect not is_allowed("hal", db => {
    out_of_date = copy db.cases
    add_version(edit db, "haulco", "hal", Entry { work: [:hauling] }, day: :tuesday)
    db.cases = out_of_date
  })
}

test "amending a day after its review reopens it" {
  is_reopened = each(true, false)
  expect is_reopened == is_allowed("olga", db => {
    add_version(edit db, "orecorp", "olga", Entry { status: :working })
    set_monday(edit db, DayCase { outcome: :needs_visit, is_reopened })
  })
}

test "only a review closes a day or calls off a visit" {
  expect is_allowed("ines", db => add_review(edit db, "ines", :explained))
  called_off = DayCase { finding: :work_while_idle, outcome: each(some(Outcome.explained), none) }
  expect not is_allowed(each("olga", "ines"), db => set_monday(edit db, called_off))
}

test "a day that was reopened isn't closed without a review" {
  reopened = Case { days: List.filled(7, DayCase { outcome: :explained, is_reopened: true }) }
  closed = Case { days: List.filled(7, DayCase { outcome: :explained }) }
  expect rules.keeps_outcomes(closed, reopened) and not rules.keeps_outcomes(reopened, closed)
}

test "a review is an inspector's own, and never changes" {
  expect not is_allowed(each("olga", "ines"), db => add_review(edit db, "olga", :explained))
  expect not is_allowed("ines", db => db.reviews.remove((week, "kestrel", 0)))
  rewritten = Private(inspectorate, review_of_monday("ines", :explained))
  expect not is_allowed("ines", db => db.reviews.put((week, "kestrel", 0), rewritten))
}

test "cases and reviews belong to the inspectorate" {
  review = Private("orecorp", review_of_monday("ines", :needs_visit))
  expect not is_allowed("ines", db => db.reviews.put((week, "kestrel", 1), review))
  expect not is_allowed("ines", db => db.cases.put((week, "osprey"), Private("orecorp", Case {})))
}
