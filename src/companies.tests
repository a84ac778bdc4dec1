import test_tabs { css }
import server/scenarios
import ./main { play }
import ./scenes/accounts { signed_in }
import ./scenes/cast
import ./scenes/steps { set_contractor_dates, setting_contractor_dates }

test "an inspector registers companies, and renames one" with scenarios, test_tabs {
  play(() => {
    tab = signed_in("admin").open_tab("/register/companies")
    expect tab.is_visible("No companies have been registered yet.")
    for (name, kind) in [("Orecorp", "operator"), ("Deep Dril", "contractor")] {
      tab.click("Add a company")
      tab.type("Name", name)
      tab.type(css("select[name=kind]"), kind)
      tab.click("Add")
    }

    tab.click("Rename Deep Dril")
    tab.type("Name", "Deep Drill")
    tab.click("Save")
    expect tab.texts(css("tbody td:nth-child(-n+2)"))
      == ["Deep Drill", "Contractor", "Orecorp", "Mine operator"]
  })
}

test "no two companies have the same name" with scenarios {
  play(() => {
    admin = signed_in("admin")
    orecorp = admin.send(Server.companies.add("Orecorp", :operator))
    other = admin.send(Server.companies.add("Haulco", :contractor))
    taken = "Orecorp is already in the register."
    expect admin.send(Server.companies.add(" ORECORP", :contractor)) fails e and e.message == taken
    expect admin.send(Server.companies.rename(other, Edit.of("Haulco", "orecorp"))) fails e
      and e.message == taken
    expect admin.send(Server.companies.rename(orecorp, Edit.of("Orecorp", "OreCorp"))) == "OreCorp"
  })
}

test "an inspector gives a contractor dates, changes them and clears them"
    with scenarios, test_tabs {
  play(() => {
    tab = cast.set_up().ines.open_tab("/register/companies")
    (shown, undated) = (css("tbody td:nth-child(3)"), "No dates, so nothing is asked for")
    expect tab.texts(shown) == [undated, undated, ""] and not tab.is_visible("Dates for Orecorp")

    tab.click("Dates for Haulco")
    tab.type("Last day (optional)", "2026-12-15")
    tab.click("Save")
    expect tab.is_visible("A last day needs a first day.")
    tab.type("First day", "2026-12-16")
    tab.click("Save")
    expect tab.is_visible("The last day can't come before the first.")

    for (first_day, last_day, text) in [
      ("2026-12-16", "2026-12-16", "Dec 16, 2026 to Dec 16, 2026"),
      ("2025-01-06", "", "From Jan 6, 2025"),
      ("", "", undated),
    ] {
      tab.type("First day", first_day)
      tab.type("Last day (optional)", last_day)
      tab.click("Save")
      expect tab.texts(shown) == [undated, text, ""]
      tab.click("Dates for Haulco")
    }
  })
}

test "only an inspector gives dates, only to a contractor, and not over another's change"
    with scenarios {
  play(() => {
    c = cast.set_up()
    expect set_contractor_dates(c, c.orecorp) fails e and e.message == "There's no such contractor."
    late = setting_contractor_dates(c, c.haulco, first_day: "2026-12-16")
    expect c.hal.send(late) fails e and e.kind is :forbidden
    set_contractor_dates(c, c.haulco)
    expect c.ines.send(late) fails e and e.code == "changed_elsewhere"
  })
}
