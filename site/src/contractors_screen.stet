// How one week stands with every contractor.
import extra/data_table { DataTable }
import ../../share/weeks { Week }
import ../../src/contractors
import ./dates { WeekSwitcher }
import ./layout { Shell }
import ./sign_off_marks { StandingLabel }

view ContractorsScreen(week: Week) at "/weeks/contractors/{week}" in Shell {
  live shown = await Server.contractors.one_week(week)
  live columns = [
    data_table.column("name", "Contractor", cell_class: "wrap"),
    data_table.column("status.standing", "Standing", searchable: false),
  ]
  live table = data_table.table(@shown.rows, row => row.id, @columns)

  <title>"Sign-offs, {dates.week_text(week)}"</title>
  <header>
    <hgroup>
      <h1>"Sign-offs"</h1>
      <p>
        "Signed off by {@shown.count.signed} of {@shown.count.asked} asked for · "
        <a href="/weeks/{week}">"Mines side by side"</a>
      </p>
    </hgroup>
    <WeekSwitcher week={week} today={@shown.today} base="/weeks/contractors"/>
  </header>
  <DataTable table={@table} label="Contractors" empty="No contractors have been registered yet.">
    view cell(row, field) {
      match field {
        "name" => <a href="/contractors/{row.id}"><strong>{row.name}</strong></a>
        else => <StandingLabel status={row.status}/>
      }
    }
  </DataTable>
}
