// Signing off through the page.
import calls { Edit }
import test_tabs { css }
import server/scenarios { becomes_true, wait }
import ./main { play }
import ./sign_offs
import ./scenes/accounts { invited }
import ./scenes/cast { christmas, in_january, new_year }
import ./scenes/readings { standing }
import ./scenes/steps { link, report, sign_off, signing }

with scenarios, test_tabs

test "a signer is shown the work at every mine, and has to confirm that there was no other" {
  play(() => {
    c = in_january()
    report(c.hal, c.osprey, "h.....r", week: new_year)
    report(c.hal, c.kestrel, ".u.....", week: new_year)
    report(c.hal, c.kestrel, "b......", week: christmas)
    report(c.dan, c.kestrel, "d......", week: new_year)

    tab = c.hal.open_tab("/sign-off/2026-12-28")
    work: List<Text> = ["Kestrel Tuesday: Pumping", "Osprey Monday: Hauling Sunday: Repairs"]
    expect tab.texts(css(".mine-work")) == work
    tab.click("Sign off")
    expect standing(c.hal) == :overdue
    tab.click("No other work at any mine")
    tab.click("Sign off")
    expect tab.address() == "/reports"

    tab.visit("/sign-off/2026-12-28")
    expect tab.is_visible("Signed off") and tab.count(css("main form")) == 0
    expect tab.texts(css(".history .mine-work")) == work
    expect tab.texts(css(".history small"))[0].starts_with("hal, Jan 6, 2027")
    expect not c.hal.post_call(Server.sign_offs.one(new_year)).contains("@")

    tab.visit("/sign-off/2027-01-04")
    expect tab.is_visible("Not due yet") and tab.count(css("main form")) == 0
  })
}

test "a sign-off is stopped once if a colleague files, and the signer is shown what's new" {
  play(() => {
    c = in_january()
    (hana, _) = invited("hana", :reporter, c.haulco)
    tab = c.hal.open_tab("/sign-off/2026-12-28")
    tab.click("No work at any mine")

    // Either the page has heard of it, or the sign-off is already on its way.
    has_heard = each(true, false)
    if not has_heard {
      tab.set_network(:late_request(5s))
      tab.click("Sign off")
    }

    report(hana, c.osprey, "h......", week: new_year)
    tab.set_network(:ok)
    wait(20s)
    if has_heard { tab.click("Sign off") }
    expect tab.has_text(
      css("form"),
      if has_heard { "has changed since" } else { "since you looked" },
    )
    expect standing(c.hal) == :overdue
    expect tab.texts(css(".mine-work")) == ["Osprey Monday: Hauling"]

    wait(1s)
    tab.click("Sign off")
    expect standing(c.hal) == :signed_off
  })
}

test "someone who is moved to another company signs off for neither from that screen" {
  play(() => {
    c = in_january()
    (tab, late) = (c.hal.open_tab("/sign-off/2026-12-21"), signing(c.hal, week: christmas))
    tab.click("No work at any mine")
    link(c.ines, "hal", c.deep_drill)
    expect c.hal.send(late) fails e and e.message.starts_with("You now report for another company")
    expect becomes_true(5s, () => tab.count(css("main form")) == 0)
    expect tab.has_text(css(".alert"), "You now report for another company")

    for reporter in [copy c.dan, invited("hana", :reporter, c.haulco).0] {
      expect reporter.send(Server.sign_offs.one(christmas)).sign_offs.is_empty()
    }
  })
}

test "a report's form asks for a reason once the week has been signed off" {
  play(() => {
    c = in_january()
    sign_off(c.dan)
    tab = c.dan.open_tab("/reports/2026-12-28/{c.kestrel}")
    expect tab.has_text(css(".alert"), "signed off")
    tab.click("Tuesday: Drilling")
    tab.click("File report")
    expect tab.is_visible("Say why you're adding to a week that was signed off.")
    tab.type("Reason for the change", "A late docket")
    tab.click("File report")
    expect standing(c.dan) == :changed
  })
}

test "the sign-off screen leads to that week's reports, however long ago it was" {
  play(() => {
    c = in_january()
    tab = c.hal.open_tab("/sign-off/2026-06-01")
    tab.click("report it first")
    expect tab.texts(css(".week-card h2"))[0] == "Jun 1 – Jun 7, 2026"
    expect tab.is_visible("Add a mine for Jun 1 – Jun 7, 2026")
  })
}
