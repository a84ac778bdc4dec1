// Follows the steps under "Trying it" in README.md.
import test_tabs { BrowserTab, css, open_tab }
import server/scenarios { checkpoint }
import ./main { play }
import ./scenes/accounts { mailed_code, sign_in_by_form }

with scenarios, test_tabs

fn accept_invitation(tab: BrowserTab, name: Str, code: Str) {
  tab.click("Sign out")
  tab.visit("/reset#{code}")
  tab.type("Password", "idle-on-paper")
  tab.click("Set password")
  tab.click("Sign in with it")
  sign_in_by_form(tab, name, "idle-on-paper")
}

test "the README's example goes from an empty store to a reviewed contradiction" {
  play(() => {
    (tab, since) = (open_tab("/"), checkpoint())
    sign_in_by_form(tab, "admin", "a-password")
    tab.click("Register")
    tab.click("Companies")
    for (name, kind) in [("Orecorp", "Mine operator"), ("Haulco", "Contractor")] {
      tab.click("Add a company")
      tab.type("Name", name)
      tab.type(css("select[name=kind]"), kind)
      tab.click("Add")
    }

    tab.click("Mines")
    tab.click("Add a mine")
    tab.type("Name", "Kestrel")
    tab.type(css("dialog input:not([autocomplete], [type=date])"), "North")
    tab.type("Run by", "Orecorp")
    tab.type("First day to report", "2026-01-01")
    tab.click("Add")

    tab.click("People")
    for (name, company) in [("Olga", "Orecorp"), ("Hal", "Haulco")] {
      tab.click("Invite someone")
      tab.type("Their name", name)
      tab.type("Their email", "{name.lower_ascii()}@example.com")
      tab.type("Reports for", company)
      tab.click("Send invitation")
    }

    accept_invitation(tab, "olga", mailed_code("olga", since))
    tab.click(css(".week-card:has([href^='/reports/2027-02-22/']) a"))
    tab.click("Fill the blanks as Idle")
    tab.click("File report")

    accept_invitation(tab, "hal", mailed_code("hal", since))
    tab.click("Add a mine for Feb 22 – Feb 28, 2027")
    tab.click(css("[role=option]"))
    tab.click("Monday: Hauling")
    tab.click("File report")

    tab.click("Sign out")
    sign_in_by_form(tab, "admin", "a-password")
    expect tab.texts(css(".summary")) == ["Work at an idle mine 1 day"]
    tab.click("Kestrel, Feb 22 – Feb 28, 2027")
    tab.click("Visit needed")
    tab.type("Note", "Trucks at an idle pit")
    tab.click("Record review")
    tab.click("Visits")
    expect tab.texts(css(".visit h2")) == ["Kestrel"]
  })
}
