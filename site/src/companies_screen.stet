// The register's operators and contractors.
import editing { Draft }
import icons { Icon }
import extra/data_table { DataTable }
import widgets/dialog { Dialog }
import ../../share/register { CompanyKind }
import ../../src/companies { ListedCompany }
import ./dates
import ./layout { Field, Shell }
import ./register_header { RegisterHeader }

view CompaniesScreen() at "/register/companies" in Shell {
  live listed = await Server.companies.list()
  live columns = [
    data_table.column("name", "Company"),
    data_table.column("kind", "Kind"),
    data_table.column("dates.first_day", "Sign-offs", searchable: false),
    data_table.actions_column("Actions", width: 170),
  ]
  live table = data_table.table(@listed, company => company.id, @columns)
  var is_adding = false
  var renaming_id: Text? = none
  var dating_id: Text? = none

  <title>"Companies"</title>
  <RegisterHeader>
    <button class="primary" on.click={@is_adding = true}>
      <Icon name={icons.plus}/>"Add a company"
    </button>
  </RegisterHeader>
  <DataTable table={@table} label="Companies" empty="No companies have been registered yet.">
    view cell(company, field) {
      match field {
        "name" if company.kind is :contractor => <a href="/contractors/{company.id}">
          <strong>{company.name}</strong>
        </a>
        "name" => <strong>{company.name}</strong>
        "kind" => "{company.kind.label}"
        "dates.first_day" => {
          if company.kind is :contractor { "{dates.asked_text(company.dates)}" }
        }
        else => {
          if company.kind is :contractor {
            <button
              class="ghost small"
              aria-label="Dates for {company.name}"
              on.click={@dating_id = company.id}
            >
              "Dates"
            </button>
          }
          <button
            class="ghost small"
            aria-label="Rename {company.name}"
            on.click={@renaming_id = company.id}
          >
            "Rename"
          </button>
        }
      }
    }
  </DataTable>
  if @is_adding { <NewCompany on.close={@is_adding = false}/> }
  if @listed.first_where(it => it.id == @renaming_id) is some(company) {
    <RenameCompany company={company} on.close={@renaming_id = none}/>
  }
  if @listed.first_where(it => it.id == @dating_id) is some(company) {
    <DatesEditor company={company} on.close={@dating_id = none}/>
  }
}

view NewCompany(on.close) {
  <Dialog aria-label="New company" on.close={on.close()}>
    <form
      on.submit={
        _ = await Server.companies.add(form)
        on.close()
      }
    >
      <h2>"New company"</h2>
      <Field label="Name" name="name" required autocomplete="off"/>
      <label>
        "Kind"
        <select name="kind">
          for kind in CompanyKind.all { <option value={kind.name}>{kind.label}</option> }
        </select>
        <small>"This can't be changed later."</small>
      </label>
      <footer>
        <button type="button" on.click={on.close()}>"Cancel"</button>
        <button class="primary">"Add"</button>
      </footer>
    </form>
  </Dialog>
}

view RenameCompany(company: ListedCompany, on.close) {
  var draft = Draft.of(company.name)

  <Dialog aria-label="Rename a company" on.close={on.close()}>
    <form
      edits={edit @draft}
      key={company.id}
      on.submit={
        await Server.companies.rename(company.id, form)
        on.close()
      }
    >
      <h2>"Rename a company"</h2>
      <Field label="Name" value={edit @draft} required/>
      <footer>
        <button type="button" on.click={on.close()}>"Cancel"</button>
        <button class="primary">"Save"</button>
      </footer>
    </form>
  </Dialog>
}

view DatesEditor(company: ListedCompany, on.close) {
  var draft = Draft.of(company.dates)

  <Dialog aria-label="A contractor's dates" on.close={on.close()}>
    <form
      edits={edit @draft}
      key={company.id}
      on.submit={
        await Server.companies.set_dates(company.id, form)
        on.close()
      }
    >
      <hgroup>
        <h2>"Dates for {company.name}"</h2>
        <p>
          "It's asked to sign off each week that has a day between these. Without dates, nothing is asked for."
        </p>
      </hgroup>
      <div class="pair">
        <Field label="First day" type="date" value={edit @draft.first_day}/>
        <Field label="Last day (optional)" type="date" value={edit @draft.last_day}/>
      </div>
      <footer>
        <button type="button" on.click={on.close()}>"Cancel"</button>
        <button class="primary">"Save"</button>
      </footer>
    </form>
  </Dialog>
}
