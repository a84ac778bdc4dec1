// The inspectors' lists of cases, across every mine and week. docket_proof.stet proves that
// undeclared work reaches them.
import fields
import text_search
import time
import unicode
import extra/data_table { Query, ServerPage }
import server/backend { Now, ServerZone, Staff }
import ../share/findings { DayCase, DayCases, Shelf }
import ../share/weeks { Week, Weekday }
import ./access
import ./case { CaseKey }
import ./companies
import ./mines { ListedMine }
import ./state { State }

// A contractor that has reported work on some of the days in question. `was_on_site` is false if
// it has taken all of that back. `added` has those of the days that have work which a sign-off left
// out.
pub data Contractor {
  name: Text,
  was_on_site: Bool,
  taken_back: List<Weekday>,
  added: List<Weekday>,
}

// `contractors` are those for the days that put the case on this list.
pub data CaseRow {
  mine: ListedMine,
  week: Week,
  is_over: Bool,
  days: DayCases,
  contractors: List<Contractor>,
  reminded_on: time.Date?,
}

pub CaseRow is fields.Fields

export query list(
  staff: Staff,
  db: State,
  now: Now,
  zone: ServerZone,
  shelf: Shelf,
  query: Query,
) -> ServerPage<CaseRow> {
  spec listed = matching(staff, db, shelf, query)
  claim succeeds and result.total == listed.size
  claim succeeds and result.rows.map(row => (row.week, row.mine)) == query.page_of(listed).rows

  page = query.page_of(matching(staff, db, shelf, query))
  rows = page.rows.map(((week, mine)) => {
    days = access.case_of(staff, db, (week, mine.id)).days
    CaseRow {
      contractors: contractors_on(staff, db, (week, mine.id), shelf.days_of(days)),
      is_over: weeks.is_over(week, zone.to_local(now).date),
      reminded_on: access.reminded_on(staff, db, (week, mine.id)),
      mine,
      week,
      days,
    }
  })

  ServerPage { rows, total: page.total, query: page.query }
}

// Returns the rows of all the pages, in order.
pub fn matching(staff: Staff, db: State, shelf: Shelf, query: Query) -> List<(Week, ListedMine)> {
  // Only a search leaves anything out.
  claim if query.search_words().is_empty() {
    every key in access.cases_on(staff, db, shelf) {
      any row in result { row.0 == key.0 and row.1.id == key.1 }
    }
  }

  words = query.search_words()
  var found =
    access.cases_on(staff, db, shelf).map(((week, mine_id)) => (week, mines.get(db, mine_id)))
  found.retain(((week, mine)) => has_words(staff, db, shelf, week, mine, words))
  sort(edit found, query)
  found
}

// Whether each word is in the row's mine, district or operator, or in a contractor that it names.
fn has_words(
  staff: Staff,
  db: State,
  shelf: Shelf,
  week: Week,
  mine: ListedMine,
  words: [Text],
) -> Bool {
  claim if words.is_empty() { result }

  others = words.filter(word => {
    not text_search.contains("{mine.details.name} {mine.details.district} {mine.operator}", word)
  })

  if others.is_empty() { return true }
  key: CaseKey = (week, mine.id)
  named = contractors_on(staff, db, key, shelf.days_of(access.case_of(staff, db, key).days))
  others.all(word => named.any(contractor => text_search.contains(contractor.name, word)))
}

// Within a week the mines are in order of name, and within a mine the newest week comes first.
fn sort(edit found: List<(Week, ListedMine)>, query: Query) {
  claim is_permutation(found, old found)

  order = query.order("-week")
  found.sort_by(((week, mine)) => (unicode.name_key(mine.details.name), -week.day_number()))
  if order.field == "week" {
    direction = if order.is_descending { -1 } else { 1 }
    found.sort_by(((week, _)) => direction * week.day_number())
  } else if order.is_descending {
    found.reverse()
  }
}

// Returns the contractors who have ever reported work on any of these days. They're sorted by
// their names' bytes, so "apex" comes after "Haulco", unlike on a mine's week and in the download.
pub fn contractors_on(staff: Staff, db: State, key: CaseKey, days: [Weekday]) -> List<Contractor> {
  access.reports_on(staff, db, key)
    .map(((company_id, report)) => {
      added = report.added_after_sign_off()
      Contractor {
        name: companies.name_of(db, company_id),
        was_on_site: days.any(day => not report.entries()[Int(day)].work.is_empty()),
        taken_back: report.days_taken_back().filter(day => days.has(day)),
        added: days.filter(day => not added[Int(day)].is_blank()),
      }
    })
    .filter(it => it.was_on_site or not it.taken_back.is_empty())
    .sorted_by(it => it.name[..])
}

// The first three count days that are waiting for review. A reopened day may have a finding too.
pub data Totals {
  contradictions: Int,
  silent: Int,
  reopened: Int,
  mines_to_visit: Int,
  has_reports: Bool,
}

export query totals(staff: Staff, db: State) -> Totals {
  days = access.cases_on(staff, db, :to_review).flat_map(key => access.case_of(staff, db, key).days)
  waiting = days.filter(day => day.awaits_review())
  Totals {
    contradictions: waiting.count(day => day.finding?.is_contradiction == true),
    silent: waiting.count(day => day.finding == :silent_mine),
    reopened: days.count(day => day.stage() is :reopened),
    mines_to_visit: Set.of(access.cases_on(staff, db, :to_visit).map(key => key.1)).size,
    has_reports: db.reports.size() > 0,
  }
}
