// Reminding a mine's operator of the days that it hasn't reported.
import calls
import server/backend { After, ServerZone, Staff, Tx }
import server/members { Members }
import server/private_rows { Private }
import ../share/weeks { Week, Weekday }
import ./access
import ./account
import ./account_mail
import ./case { CaseKey, inspectorate }
import ./mines
import ./reminder { Reminder }
import ./reminder_mail { Letter }
import ./state { State }

// Returns how many people it's going to. Checking the mail settings needs a port, so Reminding's
// `save` is the transaction.
export mutation send(
  _: Staff,
  zone: ServerZone,
  mine_id: Text,
  week: Week,
) -> After<Reminding, Int> {
  account_mail.check_can_send()
  After(Reminding { mine_id, week, zone })
}

data Reminding { mine_id: Text, week: Week, zone: ServerZone }

Reminding is backend.Change {
  // This doesn't look at the findings, or the operator could tell them from its mail.
  fn save(self, staff: Staff, edit db: State, edit tx: Tx) -> Int {
    Reminding { mine_id, week, zone } = self
    listed = mines.find(db, mine_id)
    (mine, today) = (listed.details.to_mine(), zone.to_local(tx.now).date)
    report = access.report_at(staff, db, (week, mine_id, mine.operator_id))
    days = mine.missing_days(week, report.entries())
    if days.is_empty() {
      fail calls.invalid("There's nothing left to ask {mine.name} for in that week.")
    }

    if not weeks.is_over(week, today) {
      fail calls.invalid(
        "That week's report isn't due yet. A reminder now would give away that a contractor has reported work there."
      )
    }

    if db.reminders.has((week, mine_id, today)) {
      fail calls.invalid("{mine.name} has already been reminded of that week today.")
    }

    readers = people_to_mail(db, tx.members, mine_id)
    if readers.is_empty() {
      fail calls.invalid(
        "{listed.operator} has nobody to mail. Invite or enable one of its people."
      )
    }

    reminder = Reminder { days, inspector_id: tx.user_id, at: tx.now }
    db.reminders.insert((week, mine_id, today), Private(inspectorate, reminder))
    for user_id in readers {
      reminder_mail.add(edit tx, Letter { user_id, mine_id, week, days: copy days })
    }

    readers.size
  }
}

fn people_to_mail(db: State, people: Members, mine_id: Str) -> List<Text> {
  db.employers.all()
    .keys()
    .filter(id => reminder_mail.address_of(db, people, id, mine_id) is not none)
}

pub data RecordedReminder { days: List<Weekday>, inspector: Text, at: Moment }

// Returns the reminders for a mine's week, oldest first.
pub fn recorded(staff: Staff, db: State, key: CaseKey) -> List<RecordedReminder> {
  db.reminders.all().under(key).map(row => {
    Reminder { days, inspector_id, at } = access.inspect(staff, row.value())
    RecordedReminder { days, inspector: account.name_of(db, inspector_id), at }
  })
}
