// The contractors whose work a mine's week may still be missing.
import time
import unicode
import server/backend { Staff }
import ./access
import ./case { CaseKey }
import ./companies
import ./standings
import ./state { State }
import ../share/weeks

// The week itself, and the four before.
const recent_weeks = 5

pub data Awaited { key id: Text, name: Text }

// Returns those that have filed on the mine lately, and from which the week is due, in order of
// name.
pub fn on(staff: Staff, db: State, key: CaseKey, today: time.Date) -> List<Awaited> {
  (week, mine_id) = key
  lately = weeks.going_back(week, recent_weeks)
  Set.of(lately.flat_map(recent => access.companies_on(staff, db, (recent, mine_id))))
    .keys()
    .filter(id => standings.of(db, id, week, today).is_due)
    .map(id => Awaited { id, name: companies.name_of(db, id) })
    .sorted_by(it => unicode.name_key(it.name))
}
