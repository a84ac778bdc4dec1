// Short ways for the cast to do things. A name with "ing" in it only prepares the call.
import calls { Edit, ExportCall, Seen }
import time
import server/scenarios { TestClient }
import ../../share/entries { Entries, Entry, FormDays, Work }
import ../../share/findings { Outcome }
import ../../share/register { MineDetails }
import ../../share/weeks { Week, Weekday }
import ../board
import ../companies { EnteredDates }
import ../mines
import ../people
import ../reminders
import ../reports
import ../reviews
import ../sign_offs
import ./accounts { listed_person }
import ./cast { Cast, date, last_week, mine_of, new_year }

// Registers a mine that has to report on `new_year`, unless it's given other dates.
pub fn add_mine(c: Cast, operator_id: Str, name: Str, first_day: Str = "2025-01-06") -> Text {
  c.ines.send(Server.mines.add(MineDetails {
    ..mine_of(operator_id, name),
    first_day: date(first_day),
  }))
}

pub fn set_mine_dates(c: Cast, mine_id: Str, first_day: Str = "2025-01-06", last_day: Str = "") {
  was = c.ines.send(Server.board.one_mine(mine_id, none)).mine.details
  now = MineDetails { ..was, first_day: date(first_day), last_day: time.Date.parse(last_day) }
  _ = c.ines.send(Server.mines.update(mine_id, Edit.of(was, now)))
}

// The call that would give a contractor these dates. A blank one is left out.
pub fn setting_contractor_dates(
  c: Cast,
  company_id: Str,
  first_day: Str = "2025-01-06",
  last_day: Str = "",
) -> ExportCall<EnteredDates> {
  listed = c.ines.send(Server.companies.list())
  was = (listed.first_where(it => it.id == company_id) else panic("no such company")).dates
  now = EnteredDates { first_day: time.Date.parse(first_day), last_day: time.Date.parse(last_day) }
  Server.companies.set_dates(company_id, Edit.of(was, now))
}

pub fn set_contractor_dates(
  c: Cast,
  company_id: Str,
  first_day: Str = "2025-01-06",
  last_day: Str = "",
) {
  _ = c.ines.send(setting_contractor_dates(c, company_id, first_day: first_day, last_day: last_day))
}

// The call that would link someone to a company, or to none, from a page that's up to date.
pub fn linking(staff: TestClient, name: Str, company_id: Text?) -> ExportCall<Text?> {
  person = listed_person(staff, name)
  Server.people.link(person.id, Edit.of(person.company_id, company_id))
}

pub fn link(staff: TestClient, name: Str, company_id: Text?) {
  _ = staff.send(linking(staff, name, company_id))
}

// Reads a week that has a letter for each day. W, M and I are working, maintenance only and idle.
// A small letter is the first of a kind of work, or u for pumping, and a dot is a blank.
pub fn days(letters: Str) -> Entries {
  letters.bytes.map(letter => match letter {
    'W' => Entry { status: :working }
    'M' => Entry { status: :maintenance }
    'I' => Entry { status: :idle }
    '.' => Entry {}
    'u' => Entry { work: [:pumping] }
    else => Entry {
      work: [Work.all.first_where(it => it.name[0] == letter) else panic("no such work")],
    }
  })
}

// What a report's form sends, if it began with `was`.
pub fn edit_of(was: Entries, now: Entries) -> Edit<FormDays> {
  Edit.of(entries.to_form(was), entries.to_form(now))
}

// The call that would make their report say this, from a page that's up to date.
pub fn filing_entries(
  reporter: TestClient,
  mine_id: Str,
  entered: Entries,
  week: Week = last_week,
  note: Str = "From the log",
) -> ExportCall<FormDays> {
  shown = reporter.send(Server.reports.one(mine_id, week))
  Server.reports.file(shown.company_id, mine_id, week, edit_of(shown.entries, entered), note)
}

pub fn filing(
  reporter: TestClient,
  mine_id: Str,
  letters: Str,
  week: Week = last_week,
  note: Str = "From the log",
) -> ExportCall<FormDays> {
  filing_entries(reporter, mine_id, days(letters), week: week, note: note)
}

pub fn report(
  reporter: TestClient,
  mine_id: Str,
  letters: Str,
  week: Week = last_week,
  note: Str = "From the log",
) {
  _ = reporter.send(filing(reporter, mine_id, letters, week: week, note: note))
}

// The call that would sign off their company's week, from a page that's up to date.
pub fn signing(reporter: TestClient, week: Week = new_year) -> ExportCall<()> {
  Server.sign_offs.sign(week, Seen.of(reporter.send(Server.sign_offs.one(week)).filed))
}

pub fn sign_off(reporter: TestClient, week: Week = new_year) {
  reporter.send(signing(reporter, week: week))
}

// The call that would record this review, from a page that's up to date.
pub fn reviewing(
  inspector: TestClient,
  mine_id: Str,
  chosen: List<Weekday>,
  outcome: Outcome,
  week: Week = last_week,
  remarks: Str = "Phoned the manager",
) -> ExportCall<()> {
  seen = Seen.of(inspector.send(Server.reviews.case_file(mine_id, week)).progress)
  Server.reviews.record(mine_id, week, seen, chosen, outcome, remarks)
}

pub fn review(
  inspector: TestClient,
  mine_id: Str,
  chosen: List<Weekday>,
  outcome: Outcome,
  week: Week = last_week,
  remarks: Str = "Phoned the manager",
) {
  inspector.send(reviewing(inspector, mine_id, chosen, outcome, week: week, remarks: remarks))
}

pub fn remind(inspector: TestClient, mine_id: Str, week: Week = new_year) -> Int {
  inspector.send(Server.reminders.send(mine_id, week))
}
