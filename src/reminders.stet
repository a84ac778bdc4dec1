// Reminding a mine's operator of the days that it hasn't reported.
import calls
import server/backend { After, ServerZone, Staff, Tx }
import server/members { Members }
import server/private_rows { Private }
import ../share/weeks { Week, Weekday }
import ./access
import ./account
import ./case { CaseKey, inspectorate }
import ./mail_settings
import ./mines
import ./reminder { Reminder }
import ./reminder_mail { Letter }
import ./rules
import ./state { State }
import ./unsealed

// Returns how many people it's going to. Checking the mail settings needs a port, so Reminding's
// `save` is the transaction.
export mutation send(
  _: Staff,
  zone: ServerZone,
  mine_id: Text,
  week: Week,
) -> After<Reminding, Int> {
  mail_settings.check_can_send()
  After(Reminding { mine_id, week, zone })
}

data Reminding { mine_id: Text, week: Week, zone: ServerZone }

Reminding is backend.Change {
  // This doesn't look at the findings, or the operator could tell them from its mail.
  fn save(self, staff: Staff, edit db: State, edit tx: Tx) -> Int {
    // It adds one reminder, under today's date, and changes no report, finding or review.
    spec date = @zone.to_local(old tx.now).date
    spec own_key = (@week, @mine_id, date)
    claim identical(db, State { ..old db, reminders: db.reminders })
    claim db.reminders.differs_only_at(old db.reminders, own_key)

    // The rules in rules/reminders.stet are proved from this.
    claim if succeeds {
      db.reminders.row(own_key) is some(row)
        and row.owner == inspectorate
        and unsealed.open(row).inspector_id == old tx.user_id
        and rules.are_unreported_days(old db, (@week, @mine_id), unsealed.open(row).days)
    }

    // It's accepted just when there's a day to ask for, the week has ended, there has been no
    // reminder today, and there's someone to mail.
    claim succeeds
      == ((old db).mines.row(@mine_id) is not none
        and not rules.are_unreported_days(old db, (@week, @mine_id), [])
        and @week.day_number() + 7 <= date.day_number()
        and (old db).reminders.row(own_key) is none
        and any user_id: Text {
          reminder_mail.address_of(old db, old tx.members, user_id, @mine_id) is not none
        })

    // Each mail asks for all the unreported days, and a refusal queues none.
    claim before reminder_mail.add(_, letter) {
      letter.mine_id == @mine_id
        and letter.week == @week
        and rules.are_unreported_days(old db, (@week, @mine_id), letter.days)
    }

    claim if fails { reminder_mail.add never called }

    Reminding { mine_id, week, zone } = self
    listed = mines.find(db, mine_id)
    (mine, today) = (listed.details, zone.to_local(tx.now).date)
    report = access.report_at(staff, db, (week, mine_id, mine.operator_id))
    days = mine.dates().missing_days(week, report.entries())
    prove rules.are_unreported_days(db, (week, mine_id), days)
    prove if not days.is_empty() { days.has(days[0]) }
    if days.is_empty() {
      fail calls.invalid("There's nothing left to ask {mine.name} for in that week.")
    }

    if not weeks.is_over(week, today) {
      fail calls.invalid(
        "That week's report isn't due yet. A reminder now would give away that a contractor has reported work there."
      )
    }

    if db.reminders.has((week, mine_id, today)) {
      fail calls.invalid("{mine.name} has already been reminded of that week today.")
    }

    readers = people_to_mail(db, tx.members, mine_id)
    if readers.is_empty() {
      fail calls.invalid(
        "{listed.operator} has nobody to mail. Invite or enable one of its people."
      )
    }

    prove readers.has(readers[0])
    stored = Private(inspectorate, Reminder { days, inspector_id: tx.user_id, at: tx.now })
    prove stored.owner == inspectorate and unsealed.open(stored).inspector_id == tx.user_id
    prove rules.are_unreported_days(db, (week, mine_id), unsealed.open(stored).days)
    db.reminders.insert((week, mine_id, today), stored)
    for user_id in readers {
      reminder_mail.add(edit tx, Letter { user_id, mine_id, week, days: copy days })
    }

    readers.size
  }
}

fn people_to_mail(db: State, people: Members, mine_id: Str) -> List<Text> {
  claim every user_id: Text {
    result.has(user_id) == (reminder_mail.address_of(db, people, user_id, mine_id) is not none)
  }

  db.employers.all()
    .keys()
    .filter(id => reminder_mail.address_of(db, people, id, mine_id) is not none)
}

pub data RecordedReminder { days: List<Weekday>, inspector: Text, at: Moment }

// Returns the reminders for a mine's week, oldest first.
pub fn recorded(staff: Staff, db: State, key: CaseKey) -> List<RecordedReminder> {
  db.reminders.all().under(key).map(row => {
    Reminder { days, inspector_id, at } = access.inspect(staff, row.value())
    RecordedReminder { days, inspector: account.name_of(db, inspector_id), at }
  })
}
