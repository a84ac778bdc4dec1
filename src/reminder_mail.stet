// The mail that a reminder sends. It waits in the store until the relay has taken it.
import json { Json }
import smtp
import time
import server/backend { Tx }
import server/jobs
import server/mail
import server/members { Members }
import server/saved_state
import ../share/weeks { Week, Weekday }
import ./mail_settings { Mailer }
import ./mines
import ./state { State, database }

// One person's mail.
pub data Letter { user_id: Text, mine_id: Text, week: Week, days: List<Weekday> }

pub Letter is Json { is_saved = true }

data Letters {}

Letters is jobs.Queue {
  name = "reminders"
  Value = Letter
}

pub fn add(edit tx: Tx, letter: Letter) { Letters {}.add(edit tx, letter.mine_id, letter) }

// Returns none unless they report for the mine's operator, and can sign in to do so.
pub fn address_of(db: State, people: Members, user_id: Str, mine_id: Str) -> smtp.Address? {
  claim result
    == if db.mines.row(mine_id) is some(operated)
        and db.employers.row(user_id) == operated.operator_id
        and people.get(user_id) is some(person)
        and not (person.disabled or person.invited) {
          smtp.Address.parse_international(person.name)
        } else {
          none
        }

  mine = try db.mines.get(mine_id)
  if db.employers.get(user_id) != mine.operator_id { return none }
  member = try people.get(user_id)
  if member.disabled or member.invited { return none }
  smtp.Address.parse_international(member.name)
}

// Sends the mail until the server stops. `account_mail.send_links` logs what's wrong with the
// settings.
pub fn send_all() {
  (mailer, site_url) = mail_settings.mailer_and_site_url() catch _ { return }
  Letters {}.run_calls(
    database,
    :one_peer,
    job => send(mailer, site_url, job.idempotency_key, job.value),
    options: jobs.Options { give_up: :not_ever },
  )
}

// If this fails, it's called again later. Its reader may leave the company while it waits, or while
// a slow relay is taking it.
fn send(mailer: Mailer, site_url: Href, key: Str, letter: Letter) {
  // Each try is to one address, of someone who reports for the mine's operator as it begins.
  claim before mail.try_send_smtp_if(m: sent) {
    sent.to.size == 1
      and sent.cc.is_empty()
      and sent.bcc.is_empty()
      and any saved_state.Database<State>.state(_) returned db {
        any saved_state.Database<State>.members(_) returned people {
          address_of(db, people, letter.user_id, letter.mine_id) == sent.to[0].address
        }
      }
  }

  address = current_address(letter) else return
  mine = on_one_line(mines.name_of(database.state(), letter.mine_id))
  message = smtp.Mail {
    sender: smtp.Mailbox { name: "", address: mailer.sender },
    to: [smtp.Mailbox { name: "", address }],
    subject: "Reminder: report on {mine} for the week of {date_text(letter.week)}",
    text: text_of(letter, mine, site_url),
  }

  jobs.require_sent(
    mail.try_send_smtp_if(mailer.relay, key, message, () => current_address(letter) is not none)
  )
}

fn current_address(letter: Letter) -> smtp.Address? {
  address_of(database.state(), database.members(), letter.user_id, letter.mine_id)
}

fn text_of(letter: Letter, mine: Str, site_url: Href) -> Text {
  days = letter.days.map(day => "{day.long} {date_text(weeks.date_of(letter.week, day))}")
  link: Href = "{site_url}/reports/{letter.week}/{letter.mine_id}"
  """
    The inspectorate is waiting for your report on {mine} for:

    {days.join("\n")}

    Report here: {link}

    """
}

fn date_text(date: time.Date) -> Text {
  "{date.day} {time.month_names[date.month - 1]} {date.year}"
}

// A mine's name may have a tab or a line break in it, which a subject can't.
fn on_one_line(name: Str) -> Text {
  var line = ""
  for c in name.chars {
    line.push_char(if c < ' ' or c == '\u{7f}' { ' ' } else { c })
  }

  line
}
