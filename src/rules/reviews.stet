// The rules about who reviews a day, and what that does.
part of rules

pub fn only_a_review_closes_a_day(before: State, after: State, edit tx: Tx) {
  holds = after.cases.all_changes(before.cases, (key, was, now) => {
    reviewed = days_reviewed(before, after, key)
    keeps_outcomes(unsealed.case_in(was), unsealed.case_in(now), reviewed: reviewed)
  })

  kept = tx.keeps_rule("only a review of a day closes it or calls off its visit", holds)
  proved require kept
}

// Whether each day, apart from those that were `reviewed`, has kept its outcome and stayed
// reopened.
pub fn keeps_outcomes(was: Case, now: Case, reviewed: [Weekday] = []) -> Bool {
  Weekday.all.all(day => {
    (earlier, later) = (was.days[Int(day)], now.days[Int(day)])
    reviewed.has(day)
      or (later.outcome == earlier.outcome and (later.is_reopened or not earlier.is_reopened))
  })
}

// Returns the days that are named by the review which a change added to this case, if it added one.
pub fn days_reviewed(before: State, after: State, key: CaseKey) -> List<Weekday> {
  next: ReviewKey = (key.0, key.1, before.reviews.count_under(key))
  if before.reviews.has(next) { return [] }
  unsealed.open(after.reviews.get(next) else return []).days
}

pub fn review_comes_last_and_gives_its_outcome(before: State, after: State, edit tx: Tx) {
  holds = after.reviews.all_changes(before.reviews, (key, _, now) => {
    (week, mine_id, number) = key
    updated = unsealed.case_in(after.cases.get((week, mine_id)))
    number == before.reviews.count_under((week, mine_id))
      and now is some(row)
      and settles_its_days(unsealed.open(row), updated)
  })

  kept = tx.keeps_rule("a new review comes last, and its days get its outcome", holds)
  proved require kept
}

// Whether each day that the review names has its outcome, and is closed.
pub fn settles_its_days(review: Review, updated: Case) -> Bool {
  Weekday.all.all(day => {
    saved = updated.days[Int(day)]
    not review.days.has(day) or (saved.outcome == review.outcome and not saved.is_reopened)
  })
}

pub fn review_is_an_inspectors_own(before: State, after: State, edit tx: Tx) {
  holds = after.reviews.all_changes(before.reviews, (_, was, now) => {
    is_inspector(tx)
      and was is none
      and now is some(row)
      and unsealed.open(row).inspector_id == tx.user_id
  })

  kept = tx.keeps_rule("a review is an inspector's own, and never changes", holds)
  proved require kept
}

pub fn nobody_reviews_their_own_filing(before: State, after: State, edit tx: Tx) {
  holds = after.reviews.all_changes(before.reviews, (key, _, _) => {
    not has_filed(before, tx.user_id, (key.0, key.1))
  })

  kept = tx.keeps_rule("nobody reviews a week for which they filed", holds)
  proved require kept
}

// Whether any version of any company's report on this mine's week is the user's.
pub fn has_filed(db: State, user_id: Str, key: CaseKey) -> Bool {
  unsealed.reports_on(db.reports, key)
    .any(report => report.versions.any(version => version.author_id == user_id))
}

pub fn nobody_reviews_their_own_sign_off(before: State, after: State, edit tx: Tx) {
  holds = after.reviews.all_changes(before.reviews, (key, _, _) => {
    not has_signed_off(before, tx.user_id, (key.0, key.1))
  })

  kept = tx.keeps_rule("nobody reviews a week that they signed off", holds)
  proved require kept
}

// Whether the user has ever signed off this week for a company that has a report on this mine.
pub fn has_signed_off(db: State, user_id: Str, key: CaseKey) -> Bool {
  claim result == any at: SignOffKey {
    at.1 == key.0
      and db.reports.row((key.0, key.1, at.0)) is not none
      and db.sign_offs.row(at) is some(row)
      and unsealed.open(row).signer_id == user_id
  }

  filed = db.reports.all().under(key).keys()
  prove every at in filed {
    at == (key.0, key.1, at.2) and db.reports.row(at) is not none
  }

  filed.any(at => is_signer(db, user_id, at.2, key.0))
}

fn is_signer(db: State, user_id: Str, company_id: Str, week: Week) -> Bool {
  claim result == any at: SignOffKey {
    at.0 == company_id
      and at.1 == week
      and db.sign_offs.row(at) is some(row)
      and unsealed.open(row).signer_id == user_id
  }

  rows = db.sign_offs.all().under((company_id, week)).to_list()
  prove every (at, row) in rows {
    at.0 == company_id and at.1 == week and identical(db.sign_offs.row(at), some(row))
  }

  rows.any(((_, row)) => unsealed.open(row).signer_id == user_id)
}

// Whether every case and review that was saved is the inspectorate's, so no company can open it.
pub fn are_the_inspectorates(before: State, after: State) -> Bool {
  State { cases, reviews, .. } = after
  cases.all_new_values(before.cases, row => row.owner, owner => owner == inspectorate)
    and reviews.all_new_values(before.reviews, row => row.owner, owner => owner == inspectorate)
}
