// The register's mines.
import editing { Draft }
import icons { Icon }
import extra/data_table { DataTable }
import widgets/dialog { Dialog }
import ../../share/register { MineDetails }
import ../../src/companies { ListedCompany }
import ../../src/mines { ListedMine }
import ./dates
import ./layout { Field, Shell }
import ./register_header { RegisterHeader }

view MinesScreen() at "/register" in Shell {
  live listed = await Server.mines.list()
  live all_companies = await Server.companies.list()
  live operators = @all_companies.filter(company => company.kind is :operator)
  live columns = [
    data_table.column("details.name", "Mine"),
    data_table.column("details.district", "District", filter: true),
    data_table.column("operator", "Operator", filter: true),
    data_table.column("details.first_day", "Reports", searchable: false),
    data_table.actions_column("Actions", width: 80),
  ]
  live table = data_table.table(@listed, mine => mine.id, @columns)
  var is_adding = false
  var editing_id: Text? = none

  <title>"Mines"</title>
  <RegisterHeader>
    <button class="primary" disabled={@operators.is_empty()} on.click={@is_adding = true}>
      <Icon name={icons.plus}/>"Add a mine"
    </button>
  </RegisterHeader>
  if @operators.is_empty() {
    <p class="empty">
      <span>
        "Each mine has an operator, so " <a href="/register/companies">"add a company"</a> " first."
      </span>
    </p>
  } else {
    <DataTable table={@table} label="Mines" empty="No mines have been registered yet.">
      view cell(mine, field) {
        match field {
          "details.name" => <a href="/mines/{mine.id}"><strong>{mine.details.name}</strong></a>
          "details.first_day" => "{dates.period_text(mine.details.first_day, mine.details.last_day)}"
          "actions" => <button
            class="ghost small"
            aria-label="Edit {mine.details.name}"
            on.click={@editing_id = mine.id}
          >
            "Edit"
          </button>
          else => "{@table.cell_text(mine, field)}"
        }
      }
    </DataTable>
  }
  if @is_adding {
    <NewMine operators={@operators} on.close={@is_adding = false}/>
  }
  if @listed.first_where(it => it.id == @editing_id) is some(mine) {
    <MineEditor mine={mine} operators={@operators} on.close={@editing_id = none}/>
  }
}

view NewMine(operators: [ListedCompany], on.close) {
  var draft = Draft<MineDetails>.blank()

  <Dialog aria-label="New mine" on.close={on.close()}>
    <form
      edits={edit @draft}
      key="new"
      on.submit={
        _ = await Server.mines.add(form)
        on.close()
      }
    >
      <h2>"New mine"</h2>
      <MineFields mine={edit @draft} operators={operators}/>
      <footer>
        <button type="button" on.click={on.close()}>"Cancel"</button>
        <button class="primary">"Add"</button>
      </footer>
    </form>
  </Dialog>
}

view MineEditor(mine: ListedMine, operators: [ListedCompany], on.close) {
  var draft = Draft.of(mine.details)

  <Dialog aria-label="Edit a mine" on.close={on.close()}>
    <form
      edits={edit @draft}
      key={mine.id}
      on.submit={
        await Server.mines.update(mine.id, form)
        on.close()
      }
    >
      <h2>"Edit a mine"</h2>
      <MineFields mine={edit @draft} operators={operators}/>
      <footer>
        <button type="button" on.click={on.close()}>"Cancel"</button>
        <button class="primary">"Save"</button>
      </footer>
    </form>
  </Dialog>
}

view MineFields(edit mine: Draft<MineDetails>, operators: [ListedCompany]) {
  <Field label="Name" value={edit @mine.name} required autocomplete="off"/>
  <Field label="District" value={edit @mine.district} required/>
  <label>
    "Run by"
    <select value={edit @mine.operator_id} required>
      <option value="">"Choose an operator"</option>
      for company in operators { <option value={company.id}>{company.name}</option> }
    </select>
  </label>
  <div class="pair">
    <Field label="First day to report" type="date" value={edit @mine.first_day} required/>
    <Field label="Last day, if it's closing" type="date" value={edit @mine.last_day}/>
  </div>
}
