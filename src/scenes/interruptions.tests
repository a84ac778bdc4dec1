// Ways in which someone is taken away from a form, and comes back to it.
import test_tabs { BrowserTab }
import server/scenarios { TestClient, move_clock, wait }
import ../account
import ./accounts { sign_in_by_form, signed_in }

with scenarios, test_tabs

pub type SessionEnd = by_age | by_new_password

// Old age ends everyone's sessions, so whoever acts afterward has to sign in too.
fn end_session(name: Str, how: SessionEnd) {
  match how {
    :by_age => move_clock(24h * 31)
    :by_new_password => {
      signed_in(name).send(Server.account.change_password("a-password", "b-password"))
      signed_in(name, password: "b-password")
        .send(Server.account.change_password("b-password", "a-password"))
    }
  }

  wait(1m)
}

// Ends the session in `tab`, and signs in again at its dialog.
pub fn lose_session(name: Str, tab: BrowserTab, how: SessionEnd, meanwhile: fn()) {
  end_session(name, how)
  meanwhile()
  sign_in_by_form(tab, name, "a-password")
}

pub type Interruption =
  | pause
  | hidden_tab
  | outage
  | reload
  | link_and_back
  | link_and_link
  | closed_tab
  | sign_in
  | sign_in_and_reload
  | sign_in_after_back
  | sign_in_in_another_tab

// Returns the tab in which they carry on. Until then, their page can't show what happens
// `meanwhile`, unless they only pause.
pub fn interrupt(
  person: TestClient,
  name: Str,
  tab: BrowserTab,
  how: Interruption,
  meanwhile: fn(),
) -> BrowserTab {
  address = tab.address()
  match how {
    :pause => {}
    :hidden_tab | :reload => tab.hide()
    :outage => tab.set_network(:offline, optional: true)
    :link_and_back | :link_and_link => tab.click("Your account")
    :closed_tab => tab.close()
    :sign_in | :sign_in_and_reload | :sign_in_in_another_tab => end_session(name, :by_new_password)
    :sign_in_after_back => {
      tab.click("Your account")
      end_session(name, :by_new_password)
    }
  }

  meanwhile()
  match how {
    :pause => {}
    :hidden_tab => tab.show()
    :outage => tab.set_network(:ok)
    :reload => {
      tab.reload()
      tab.show()
    }
    :link_and_back => tab.back()
    :link_and_link => tab.visit(address)
    :closed_tab => return person.open_tab(address)
    :sign_in => sign_in_by_form(tab, name, "a-password")
    :sign_in_and_reload => {
      sign_in_by_form(tab, name, "a-password")
      tab.reload()
    }
    :sign_in_after_back => {
      tab.back()
      sign_in_by_form(tab, name, "a-password")
    }
    :sign_in_in_another_tab => sign_in_by_form(person.open_tab("/account"), name, "a-password")
  }

  wait(10s)
  tab
}
