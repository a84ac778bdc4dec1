// Contractors' weeks and sign-offs, as inspectors see them.
import time
import unicode
import server/backend { Now, ServerZone, Staff }
import server/http
import server/members { Members }
import ../share/weeks { Week }
import ./access
import ./companies { ListedCompany }
import ./mines
import ./report { ReportKey }
import ./sign_offs { RecordedSignOff }
import ./standings { ContractorRow, SignedCount, WeekStatus }
import ./state { State, database }

pub data ContractorList { today: time.Date, count: SignedCount, rows: List<ContractorRow> }

// Those from which the week is due come first.
export query one_week(
  _: Staff,
  db: State,
  now: Now,
  zone: ServerZone,
  week: Week,
) -> ContractorList {
  today = zone.to_local(now).date
  rows = standings.of_all(db, week, today)
  ContractorList {
    today,
    count: standings.count(rows),
    rows: rows.sorted_by(row => not row.status.is_due),
  }
}

pub data ReportedMine { key id: Text, name: Text }

pub data ContractorWeek {
  key week: Week,
  status: WeekStatus,
  mines: List<ReportedMine>,
  sign_offs: List<RecordedSignOff>,
}

// `weeks` has the newest first, and `earlier` is where their next page begins.
pub data ContractorRecord { company: ListedCompany, weeks: List<ContractorWeek>, earlier: Week? }

const weeks_per_page = 13

// `before` turns the pages of the sign-offs of the week `from`. Addresses are kept with the
// members, which a query that takes `db` can't read.
export query one(
  staff: Staff,
  request: http.Request,
  now: Now,
  zone: ServerZone,
  id: Text,
  from: Week?,
  before: Int? = none,
) -> ContractorRecord {
  (people, today) = (database.members(), zone.to_local(now).date)
  database.read(request, db => {
    (company, filed) = (companies.find_contractor(db, id), access.reports_by(staff, db, id))
    listed = weeks_on_record(db, id, filed, today).filter(week => week <= (from else week))
    ContractorRecord {
      company,
      weeks: listed[..min(listed.size, weeks_per_page)].map(week => {
        mine_ids = filed.filter(key => key.0 == week).map(key => key.1)
        below = if week == from { before } else { none }
        ContractorWeek {
          week,
          status: standings.of(db, id, week, today),
          mines: mine_ids
            .map(mine_id => ReportedMine { id: mine_id, name: mines.name_of(db, mine_id) })
            .sorted_by(mine => unicode.name_key(mine.name)),
          sign_offs: history_with_emails(staff, db, people, id, week, mine_ids, below),
        }
      }),
      earlier: listed.get(weeks_per_page),
    }
  })
}

// The weeks that were asked for, reported on or signed off, newest first.
fn weeks_on_record(db: State, id: Str, filed: [ReportKey], today: time.Date) -> List<Week> {
  var found = Set.of(standings.asked_weeks(db, id, today))
  for (week, _, _) in filed { found.add(week) }
  for (_, week) in db.signed_weeks.all().under(id).keys() { found.add(week) }
  found.keys().sorted().reversed()
}

fn history_with_emails(
  staff: Staff,
  db: State,
  people: Members,
  id: Str,
  week: Week,
  mine_ids: [Text],
  before: Int?,
) -> List<RecordedSignOff> {
  saved = access.sign_offs(staff, db, id, week)
  reports = mine_ids.map(mine_id => (mine_id, access.report_at(staff, db, (week, mine_id, id))))
  var recorded = sign_offs.history(db, saved, reports, before)
  for edit it in recorded { it.email = people.get(saved[it.number].signer_id)?.name }
  recorded
}
