// The rules about signing off a contractor's week.
part of rules

pub fn only_own_people_sign_off(before: State, after: State, edit tx: Tx) {
  holds = after.sign_offs.all_changes(before.sign_offs, (key, _, now) => {
    not is_inspector(tx)
      and before.employers.get(tx.user_id) == key.0
      and before.companies.get(key.0)?.kind == :contractor
      and now is some(row)
      and row.owner == key.0
      and unsealed.open(row).signer_id == tx.user_id
  })

  kept = tx.keeps_rule("only a contractor's own people sign off its weeks", holds)
  proved require kept
}

pub fn sign_off_comes_last_and_never_changes(before: State, after: State, edit tx: Tx) {
  holds = after.sign_offs.all_changes(before.sign_offs, (key, was, _) => {
    was is none and key.2 == before.sign_off_count(key.0, key.1)
  })

  kept = tx.keeps_rule("a sign-off comes last, and never changes", holds)
  proved require kept
}

pub fn nobody_signs_off_early(before: State, after: State, edit tx: Tx) {
  holds = after.sign_offs.all_changes(before.sign_offs, (key, _, _) => has_ended(key.1, tx.now))

  tx.guard_rule("nobody signs off a week that hasn't ended", holds)
}

pub fn sign_off_stands_where_none_stood(before: State, after: State, edit tx: Tx) {
  holds = after.sign_offs.all_changes(before.sign_offs, (key, _, _) => {
    not before.is_signed_off(key.0, key.1) and after.is_signed_off(key.0, key.1)
  })

  kept = tx.keeps_rule("a new sign-off stands, where none stood", holds)
  proved require kept
}

pub fn only_a_sign_off_signs_a_week(before: State, after: State, edit tx: Tx) {
  holds = after.signed_weeks.all_changes(before.signed_weeks, (key, was, now) => {
    if now is some(:with_work | :no_work) {
      after.sign_off_count(key.0, key.1) > before.sign_off_count(key.0, key.1)
    } else {
      was is not none and now is not none
    }
  })

  kept = tx.keeps_rule("only a sign-off has a week signed off", holds)
  proved require kept
}

pub fn version_ends_its_sign_off(before: State, after: State, edit tx: Tx) {
  holds = after.reports.all_changes(before.reports, (key, _, _) => {
    not after.is_signed_off(key.2, key.0)
  })

  kept = tx.keeps_rule("a new version ends its week's sign-off", holds)
  proved require kept
}

pub fn version_counts_sign_offs_and_says_why(before: State, after: State, edit tx: Tx) {
  holds = after.reports.all_changes(before.reports, (key, _, now) => {
    follows_sign_offs(unsealed.report_in(now), after.sign_off_count(key.2, key.0))
  })

  kept = tx.keeps_rule("a version counts the sign-offs before it, and says why", holds)
  proved require kept
}

// Whether the latest version says that it came after `count` sign-offs, so that none of those is
// taken to cover it. If there were any, it needs a reason.
pub fn follows_sign_offs(report: Report, count: Int) -> Bool {
  latest = report.versions.last() else return false
  latest.sign_offs_before == count and (count <= 0 or not unicode.trim(latest.note).is_empty())
}
