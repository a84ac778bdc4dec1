// One mine's record, a quarter at a time, in which a pattern would show.
import extra/data_table
import ../../share/weeks { Week }
import ../../src/board
import ./board_cells { BoardLegend, DayCell, FilingStatus }
import ./dates
import ./layout { Shell }

view MineScreen(mine_id: Text, from: Week? = none) at "/mines/{mine_id}" in Shell {
  live record = await Server.board.one_mine(mine_id, from)
  live columns = [data_table.column("week", "Week", cell_class: "wrap")]
    + board_cells.day_columns(none)
    + [data_table.column("filing", "Report")]
  live table = data_table.table(@record.rows, row => "{row.week}", @columns)

  <title>{@record.mine.details.name}</title>
  <header>
    <hgroup>
      <h1>{@record.mine.details.name}</h1>
      <p>"{@record.mine.operator} · {@record.mine.details.district}"</p>
    </hgroup>
  </header>
  <data_table.Table
    table={@table}
    label="Weeks"
    cards={false}
    class="board pin-first"
    empty="Nothing was reported or asked for in these weeks."
  >
    view cell(row, field) {
      match field {
        "week" => <a class="titled" href="/mines/{mine_id}/{row.week}">
          {dates.week_text(row.week)}
        </a>
        "filing" => <FilingStatus row={row}/>
        else => <DayCell row={row} field={field}/>
      }
    }
  </data_table.Table>
  <nav class="row" aria-label="Weeks">
    if from is not none { <a href="/mines/{mine_id}">"Latest weeks"</a> }
    if @record.earlier is some(week) {
      <a class="end" href="/mines/{mine_id}?from={week}">"Earlier weeks"</a>
    }
  </nav>
  <BoardLegend/>
}
