// The cells of a board, which has a mine's week in each row and a column for each day.
import extra/data_table { Column }
import ../../share/weeks { Week, Weekday }
import ../../src/board { MineWeek }
import ./finding_marks
import ./marks { EntryMark, Legend }
import ./sign_off_marks { WaitingOn }

// The headings have dates if all the rows are for one week.
pub fn day_columns(week: Week?) -> List<Column> {
  Weekday.all.map(day => {
    label = if week is some(monday) {
      "{day.short} {weeks.date_of(monday, day).day}"
    } else {
      "{day.short}"
    }

    data_table.column(day.name, label, cell_class: "day", has_data: false)
  })
}

// The mine's account is on top, and the contractors' is under it.
pub view DayCell(row: MineWeek, field: Str) {
  day = Weekday.from_name(field) else return
  (declared, work, found) = (row.declared[Int(day)], row.work[Int(day)], row.days[Int(day)])
  verdict = if found.stage() is :quiet { "" } else { " {finding_marks.describe(found)}." }
  description = "Mine: {declared.describe()}. Contractors: {work.describe()}.{verdict}"

  <a
    class="both-sides {finding_marks.tone_of(found)}"
    href="/mines/{row.mine.id}/{row.week}"
    tabindex="-1"
    data-tip={description}
  >
    <span class="sr-only">{description}</span>
    <EntryMark entry={declared}/>
    if not work.is_blank() { <EntryMark entry={work}/> }
  </a>
}

pub view FilingStatus(row: MineWeek) {
  filing = row.filing

  <span class="status" class.success={filing is :complete} class.warning={filing is :overdue}>
    {filing.label}
  </span>
  if not row.waiting_on.is_empty() { <WaitingOn contractors={row.waiting_on}/> }
}

pub view BoardLegend() {
  <div class="board-legend">
    <div><strong>"On top, the mine"</strong><Legend kind={:operator}/></div>
    <div><strong>"Under it, contractors"</strong><Legend kind={:contractor}/></div>
    <div>
      <strong>"Outlined"</strong>
      <ul class="legend">
        <li><span class="both-sides contradiction"></span>"Contradiction"</li>
        <li><span class="both-sides silent"></span>"Silent mine"</li>
        <li><span class="both-sides reopened"></span>"Reopened"</li>
        <li><span class="both-sides settled"></span>"Reviewed or amended"</li>
      </ul>
    </div>
  </div>
}
