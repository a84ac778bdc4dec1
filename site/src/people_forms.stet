// Inviting someone, and saying which company they report for.
import editing { Draft }
import widgets/dialog { Dialog }
import widgets/toasts
import ../../src/companies { ListedCompany }
import ../../src/people { Person }
import ../../src/roles { Role }
import ./layout { Field }

pub view InviteForm(choices: [ListedCompany], is_admin: Bool, on.close) {
  var role = Role.reporter

  <Dialog aria-label="Invitation" on.close={on.close()}>
    <form
      on.submit={
        await Server.people.invite(form)
        toasts.show("The invitation is on its way.", kind: :success)
        on.close()
      }
    >
      <h2>"Invitation"</h2>
      <Field label="Their name" name="name" required autocomplete="off"/>
      <Field label="Their email" name="email" type="email" required autocomplete="off"/>
      <label>
        "Their role"
        <select name="role" value={edit @role}>
          for choice in Role.all.filter(it => is_admin or it is :reporter) key choice {
            <option value={choice.name}>{choice.label}</option>
          }
        </select>
      </label>
      match @role {
        :reporter => <label>
          "Reports for"
          <select name="company_id"><CompanyOptions choices={choices}/></select>
        </label>
        :inspector => <p class="muted">"An inspector reads every company's reports."</p>
        :admin => <p class="muted">
          "An admin can demote or disable any other admin, including you."
        </p>
      }
      <footer>
        <button type="button" on.click={on.close()}>"Cancel"</button>
        <button class="primary">"Send invitation"</button>
      </footer>
    </form>
  </Dialog>
}

pub view LinkForm(person: Person, choices: [ListedCompany], on.close) {
  var draft = Draft.of(person.company_id)

  <Dialog aria-label="Link to a company" on.close={on.close()}>
    <form
      edits={edit @draft}
      key={person.id}
      on.submit={
        await Server.people.link(person.id, form)
        on.close()
      }
    >
      <h2>{person.name}</h2>
      <p class="muted">
        "Whoever has {person.email} will be able to read and amend all of this company's reports."
      </p>
      <label>
        "Reports for" <select value={edit @draft}><CompanyOptions choices={choices}/></select>
      </label>
      <footer>
        <button type="button" on.click={on.close()}>"Cancel"</button>
        <button class="primary">"Save"</button>
      </footer>
    </form>
  </Dialog>
}

view CompanyOptions(choices: [ListedCompany]) {
  <option value="">"No company"</option>
  for company in choices { <option value={company.id}>{company.name}</option> }
}
