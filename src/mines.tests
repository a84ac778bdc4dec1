import test_tabs { css }
import server/scenarios
import ./main { play }
import ./scenes/accounts { signed_in }
import ./scenes/cast { mine_of }

test "an inspector registers a mine, and later closes it" with scenarios, test_tabs {
  play(() => {
    admin = signed_in("admin")
    expect admin.open_tab("/register").is_disabled("Add a mine")
    _ = admin.send(Server.companies.add("Orecorp", :operator))
    _ = admin.send(Server.companies.add("Haulco", :contractor))

    tab = admin.open_tab("/register")
    tab.click("Add a mine")
    expect tab.texts(css("dialog option")) == ["Choose an operator", "Orecorp"]
    tab.type("Name", "Kestrel")
    tab.type(css("dialog input:not([autocomplete], [type=date])"), "North Range")
    tab.type("Run by", "Orecorp")
    tab.type("First day to report", "2027-02-15")
    tab.click("Add")
    expect tab.texts(css("tbody td"))
      == ["Kestrel", "North Range", "Orecorp", "From Feb 15, 2027", "Edit"]

    tab.click("Edit Kestrel")
    tab.type("Last day, if it's closing", "2027-02-14")
    tab.click("Save")
    expect tab.is_visible("The last day can't come before the first.")
    tab.type("Last day, if it's closing", "2027-06-30")
    tab.click("Save")
    expect tab.is_visible("Feb 15, 2027 to Jun 30, 2027")
  })
}

test "a mine needs a name of its own, and an operator" with scenarios {
  play(() => {
    admin = signed_in("admin")
    orecorp = admin.send(Server.companies.add("Orecorp", :operator))
    haulco = admin.send(Server.companies.add("Haulco", :contractor))
    _ = admin.send(Server.mines.add(mine_of(orecorp, "Kestrel")))
    expect admin.send(Server.mines.add(mine_of(orecorp, "kestrel "))) fails e
      and e.message == "Kestrel is already in the register."
    for company_id in [haulco, "nobody"] {
      expect admin.send(Server.mines.add(mine_of(company_id, "Osprey"))) fails e
        and e.message == "Choose an operator from the register."
    }
  })
}
