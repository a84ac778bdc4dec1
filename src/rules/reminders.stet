// The rules about reminding a mine.
part of rules

// A reminder's key has its date, so this also stops a second in one day.
pub fn reminder_is_an_inspectors_own(before: State, after: State, edit tx: Tx) {
  holds = after.reminders.all_changes(before.reminders, (_, was, now) => {
    is_inspector(tx)
      and was is none
      and now is some(row)
      and row.owner == inspectorate
      and unsealed.open(row).inspector_id == tx.user_id
  })

  kept = tx.keeps_rule("a reminder is an inspector's own, and never changes", holds)
  proved require kept
}

pub fn reminder_asks_for_unreported_days(before: State, after: State, edit tx: Tx) {
  holds = after.reminders.all_changes(before.reminders, (key, _, now) => {
    now is some(row) and are_unreported_days(before, (key.0, key.1), unsealed.open(row).days)
  })

  kept = tx.keeps_rule("a reminder asks for all the unreported days", holds)
  proved require kept
}

// Whether these are just the days within the mine's dates that its operator has left blank. No
// other company's report has a say, or the operator could tell from them when contractors had
// worked.
pub fn are_unreported_days(db: State, key: CaseKey, days: [Weekday]) -> Bool {
  mine = db.mines.get(key.1) else return false
  said = entries_of(db, mine.operator_id, key)
  Weekday.all.all(day => {
    date = weeks.date_of(key.0, day)
    is_outside = date < mine.first_day or (mine.last_day is some(last_day) and last_day < date)
    days.has(day) == (not is_outside and said[Int(day)].is_blank())
  })
}

pub fn nobody_is_reminded_early(before: State, after: State, edit tx: Tx) {
  holds = after.reminders.all_changes(before.reminders, (key, _, _) => has_ended(key.0, tx.now))

  tx.guard_rule("nobody is reminded of a week that hasn't ended", holds)
}
