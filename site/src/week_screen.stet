// Every mine's week at a glance.
import extra/data_table { DataTable, FilterOption }
import ../../share/weeks { Week }
import ../../src/board { Filing, WeekBoard }
import ./board_cells { BoardLegend, DayCell, FilingStatus }
import ./dates { WeekSwitcher }
import ./layout { Shell }
import ./remind_button { Reminding }

view LatestWeekScreen() at "/weeks" in Shell {
  live shown = await Server.board.one_week(none)

  <Board shown={@shown}/>
}

view WeekScreen(week: Week) at "/weeks/{week}" in Shell {
  live shown = await Server.board.one_week(week)

  <Board shown={@shown}/>
}

view Board(shown: WeekBoard) {
  live filings = Filing.all.map(filing => FilterOption { value: filing.name, label: filing.label })
  live columns = [
    data_table.column("mine.details.name", "Mine", cell_class: "wrap", also_shows: [
      "mine.operator",
    ]),
    data_table.column("mine.details.district", "District", filter: true, hidden: true),
  ]
    + board_cells.day_columns(shown.week)
    + [data_table.column("filing", "Report", options: @filings, searchable: false)]
  live table = data_table.table(shown.rows, row => row.mine.id, @columns)

  <title>{dates.week_text(shown.week)}</title>
  <header>
    <hgroup>
      <h1>"Side by side"</h1>
      <p>"What each mine declared, and what contractors did there."</p>
    </hgroup>
    <WeekSwitcher week={shown.week} today={shown.today} base="/weeks"/>
  </header>
  <WeekTotals shown={shown}/>
  <DataTable
    table={@table}
    label="Mines"
    cards={false}
    class="board week-board pin-first"
    empty="No mine had to report on this week."
  >
    view cell(row, field) {
      match field {
        "mine.details.name" => <div class="titled">
          <a href="/mines/{row.mine.id}/{row.week}"><strong>{row.mine.details.name}</strong></a>
          <small>{row.mine.operator}</small>
        </div>
        "mine.details.district" => "{row.mine.details.district}"
        "filing" => {
          <FilingStatus row={row}/>
          <Reminding
            mine={row.mine}
            week={row.week}
            is_offered={row.filing is :overdue}
            reminded_on={row.reminded_on}
          />
        }
        else => <DayCell row={row} field={field}/>
      }
    }
  </DataTable>
  <BoardLegend/>
}

view WeekTotals(shown: WeekBoard) {
  rows = shown.rows
  asked = rows.count(row => row.filing is not :not_asked)

  <dl class="stats">
    <div>
      <dt>"Mines reported in full"</dt>
      <dd>"{rows.count(row => row.filing is :complete)} of {asked}"</dd>
    </div>
    <div>
      <dt>"Days declared idle"</dt>
      <dd>"{rows.sum(row => row.declared.count(entry => entry.status == :idle))}"</dd>
    </div>
    <div>
      <dt>"Of those, with work"</dt>
      <dd>"{rows.sum(row => row.days.count(day => day.finding == :work_while_idle))}"</dd>
    </div>
    <div>
      <dt>"Days to review"</dt>
      <dd>"{rows.sum(row => row.days.count(day => day.awaits_review()))}"</dd>
    </div>
    <div>
      <dt>"Contractors signed off"</dt>
      <dd>
        <a href="/weeks/contractors/{shown.week}">
          "{shown.contractors.signed} of {shown.contractors.asked}"
        </a>
      </dd>
    </div>
  </dl>
}
