// Contractors' weeks and sign-offs, as inspectors see them.
import time
import server/backend { Now, ServerZone, Staff }
import ../share/weeks { Week }
import ./standings { ContractorRow, SignedCount }
import ./state { State }

pub data ContractorList { today: time.Date, count: SignedCount, rows: List<ContractorRow> }

// Those from which the week is due come first.
export query one_week(
  _: Staff,
  db: State,
  now: Now,
  zone: ServerZone,
  week: Week,
) -> ContractorList {
  today = zone.to_local(now).date
  rows = standings.of_all(db, week, today)
  ContractorList {
    today,
    count: standings.count(rows),
    rows: rows.sorted_by(row => not row.status.is_due),
  }
}
