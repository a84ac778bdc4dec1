// Ways in which someone is taken away from a form, and comes back to it.
import test_tabs { BrowserTab }
import server/scenarios { move_clock, wait }
import ./account { sign_in_by_form, signed_in }

with scenarios, test_tabs

pub type SessionEnd = by_age | by_new_password

// Ends the session in `tab`, and signs in again at its dialog. Old age ends everyone's sessions, so
// whoever acts `meanwhile` or later has to sign in too.
pub fn lose_session(name: Str, tab: BrowserTab, how: SessionEnd, meanwhile: fn()) {
  match how {
    :by_age => move_clock(24h * 31)
    :by_new_password => {
      signed_in(name).send(Server.account.change_password("a-password", "b-password"))
      signed_in(name, password: "b-password")
        .send(Server.account.change_password("b-password", "a-password"))
    }
  }

  wait(1m)
  meanwhile()
  sign_in_by_form(tab, name, "a-password")
}
