// What a company says about each day at a mine.
import ./register { CompanyKind }
import ./weeks { Weekday }

pub table Status | word: Str | label: Str         | meaning: Str {
  working        | "Working" | "Working"          | "Any production at all"
  maintenance    | "Maint."  | "Maintenance only" | "Repairs, pumping or surveying"
  idle           | "Idle"    | "Idle"             | "No work, by you or a contractor"
}

// Work that isn't production is upkeep, which a mine that's under maintenance may have.
pub table Work | label: Str   | is_production: Bool {
  drilling     | "Drilling"   | true
  blasting     | "Blasting"   | true
  excavating   | "Excavating" | true
  hauling      | "Hauling"    | true
  processing   | "Processing" | true
  repairs      | "Repairs"    | false
  pumping      | "Pumping"    | false
  surveying    | "Surveying"  | false
}

// An operator gives a status, and a contractor lists its work. A blank entry says nothing.
pub data Entry { status: Status? = none, work: List<Work> = [] }

pub fn Entry.is_blank(self) -> Bool { @status is none and @work.is_empty() }

pub fn Entry.suits(self, kind: CompanyKind) -> Bool {
  match kind {
    :operator => @work.is_empty()
    :contractor => @status is none
  }
}

// Lists each kind of work once and in a fixed order, so that entries which mean the same are equal.
pub fn Entry.tidied(self) -> Entry {
  claim result.status == @status and every kind: Work { result.work.has(kind) == @work.has(kind) }

  Entry { status: @status, work: Work.all.filter(kind => @work.has(kind)) }
}

pub const added_mark = "added after sign-off"

// Each kind of work that was `added` after a sign-off is marked.
pub fn Entry.describe(self, added: [Work] = []) -> Text {
  if @status is some(status) { return status.label }
  if @work.is_empty() { "Nothing reported" } else { describe_work(@work, added) }
}

// Gives a list such as "Drilling, hauling".
fn describe_work(work: [Work], added: [Work]) -> Text {
  var words = List<Text>()
  for kind in work {
    word = if words.is_empty() { kind.label } else { kind.name }
    words.push(if added.has(kind) { "{word} ({added_mark})" } else { word })
  }

  words.join(", ")
}

// A week's entries, from Monday on.
pub type Entries = List<Entry> where it.size == 7, "A report has an entry for each of seven days."

pub fn blank_week() -> Entries { List.filled(7, Entry {}) }

// A form's radio buttons can only be tied to cases, so a blank has one too.
pub table StatusChoice | status: Status? {
  working              | :working
  maintenance          | :maintenance
  idle                 | :idle
  not_reported         | none
}

pub fn StatusChoice.of(status: Status?) -> StatusChoice {
  claim result.status == status

  match status {
    some(:working) => :working
    some(:maintenance) => :maintenance
    some(:idle) => :idle
    none => :not_reported
  }
}

// A day as a report's form edits it. The key makes it a part of its own, which is put back, locked
// or merged with a colleague's filing whatever becomes of the other days.
pub data FormDay { key day: Weekday, choice: StatusChoice, work: List<Work> }

pub fn FormDay.entry(self) -> Entry { Entry { status: @choice.status, work: @work } }

pub type FormDays = List<FormDay>
  where it.map(row => row.day) == Weekday.all, "A report has an entry for each of seven days."

pub fn to_form(days: Entries) -> FormDays {
  claim every day: Weekday { result[Int(day)].entry() == days[Int(day)] }

  Weekday.all.map(day => FormDay {
    day,
    choice: StatusChoice.of(days[Int(day)].status),
    work: days[Int(day)].work,
  })
}

pub fn from_form(days: FormDays) -> Entries {
  claim every day: Weekday { result[Int(day)] == days[Int(day)].entry().tidied() }

  days.map(row => row.entry().tidied())
}

pub fn has_work(days: [Entry]) -> Bool { days.any(entry => not entry.work.is_empty()) }

pub fn changed_days(was: Entries, now: Entries) -> List<Weekday> {
  claim every day: Weekday { result.has(day) == (was[Int(day)] != now[Int(day)]) }

  Weekday.all.filter(day => was[Int(day)] != now[Int(day)])
}

// Whether going from `was` to `now` changes or takes back anything, as filling in a blank doesn't.
pub fn is_amendment(was: Entries, now: Entries) -> Bool {
  changed_days(was, now).any(day => not was[Int(day)].is_blank())
}

pub type Note = Text where it.char_count() <= 2_000, "Keep this to 2,000 characters."
