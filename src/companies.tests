import test_tabs { css }
import server/scenarios
import ./account { signed_in }
import ./main { play }

test "an inspector registers companies, and renames one" with scenarios, test_tabs {
  play(() => {
    tab = signed_in("admin").open_tab("/register/companies")
    expect tab.is_visible("No companies have been registered yet.")
    for (name, kind) in [("Orecorp", "operator"), ("Deep Dril", "contractor")] {
      tab.click("Add a company")
      tab.type("Name", name)
      tab.type(css("select[name=kind]"), kind)
      tab.click("Add")
    }

    tab.click("Rename Deep Dril")
    tab.type("Name", "Deep Drill")
    tab.click("Save")
    expect tab.texts(css("tbody td:nth-child(-n+2)"))
      == ["Deep Drill", "Contractor", "Orecorp", "Mine operator"]
  })
}

test "no two companies have the same name" with scenarios {
  play(() => {
    admin = signed_in("admin")
    orecorp = admin.send(Server.companies.add("Orecorp", :operator))
    other = admin.send(Server.companies.add("Haulco", :contractor))
    taken = "Orecorp is already in the register."
    expect admin.send(Server.companies.add(" ORECORP", :contractor)) fails e and e.message == taken
    expect admin.send(Server.companies.rename(other, Edit.of("Haulco", "orecorp"))) fails e
      and e.message == taken
    expect admin.send(Server.companies.rename(orecorp, Edit.of("Orecorp", "OreCorp"))) == "OreCorp"
  })
}
