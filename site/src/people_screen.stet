// The inspectors' list of accounts. For anyone else the query is refused.
import icons { Icon }
import extra/data_table { DataTable }
import widgets/menus { Menu, MenuItem }
import ../../src/account
import ../../src/companies
import ../../src/people { Person }
import ../../src/roles { Role }
import ./layout { Shell }
import ./people_forms { InviteForm, LinkForm }

view PeopleScreen() at "/people" in Shell {
  live everyone = await Server.people.list()
  live all_companies = await Server.companies.list()
  live me = await Server.account.me()
  live is_admin = @me.role is :admin
  live columns = [
    data_table.column("name", "Person", also_shows: ["email"]),
    data_table.column("role", "Role"),
    data_table.column("company", "Company", filter: true),
    data_table.actions_column("Actions"),
  ]
  live table = data_table.table(@everyone, person => person.id, @columns, default_sort: "name")
  var is_inviting = false
  var linking_id: Text? = none

  <title>"People"</title>
  <header>
    <hgroup>
      <h1>"People"</h1>
      <p>
        "A reporter reads and files the reports of one company, so check an address before you link it."
      </p>
    </hgroup>
    <button class="primary" on.click={@is_inviting = true}>
      <Icon name={icons.user_plus}/>"Invite someone"
    </button>
  </header>
  <DataTable table={@table} label="People">
    view cell(person, field) {
      match field {
        "name" => <div class="titled">
          <strong>{person.name}</strong><small>{person.email}</small>
        </div>
        "role" => <RoleCell person={person}/>
        "company" => <CompanyCell person={person} on.link={@linking_id = person.id}/>
        else => <PersonMenu person={person} is_admin={@is_admin} on.link={@linking_id = person.id}/>
      }
    }
  </DataTable>
  if @is_inviting {
    <InviteForm choices={@all_companies} is_admin={@is_admin} on.close={@is_inviting = false}/>
  }
  if @everyone.first_where(it => it.id == @linking_id) is some(person) {
    <LinkForm person={person} choices={@all_companies} on.close={@linking_id = none}/>
  }
}

view RoleCell(person: Person) {
  <span>
    "{person.role.label} "
    if person.is_disabled {
      <span class="badge danger">"Disabled"</span>
    } else if person.is_invited {
      <span class="badge">"Invited"</span>
    }
  </span>
}

view CompanyCell(person: Person, on.link) {
  if person.company is some(company) {
    {company}
  } else if person.role is :reporter {
    <button class="small" aria-label="Link {person.email} to a company" on.click={on.link()}>
      <Icon name={icons.link}/>"Link to a company"
    </button>
  } else {
    <span class="muted">"The inspectorate"</span>
  }
}

view PersonMenu(person: Person, is_admin: Bool, on.link) {
  if not person.may_change { return }

  <Menu class="ghost icon small" aria-label="Manage {person.email}">
    view label() { <Icon name={icons.ellipsis}/> }
    if person.company is not none {
      <MenuItem on.click={on.link()}>"Change company"</MenuItem>
    }
    for role in Role.all.filter(it => is_admin and it != person.role) key role {
      <MenuItem on.click={await Server.people.set_role(person.id, role)}>
        "Make {role.name}"
      </MenuItem>
    }
    <MenuItem on.click={await Server.people.set_disabled(person.id, not person.is_disabled)}>
      if person.is_disabled { "Enable" } else { "Disable" }
    </MenuItem>
    if person.is_invited {
      <MenuItem on.click={await Server.people.withdraw(person.id)}>"Withdraw invitation"</MenuItem>
    }
  </Menu>
}
