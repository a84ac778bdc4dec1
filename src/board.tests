import test_tabs { css }
import server/scenarios { wait }
import ../share/register { MineDetails }
import ./main { play }
import ./mines
import ./scenes/cast { busy_weeks, date, last_week, mine_of, this_week }
import ./scenes/steps { report }

with scenarios, test_tabs

test "a week's board has both accounts of each day, and totals them" {
  play(() => {
    c = busy_weeks()
    falcon = c.ines.send(Server.mines.add(mine_of(c.orecorp, "Falcon")))
    report(c.olga, falcon, "WWWWWW.")
    _ = c.ines.send(Server.mines.add(MineDetails {
      ..mine_of(c.orecorp, "Wren"),
      first_day: date("2027-03-01"),
    }))

    tab = c.ines.open_tab("/weeks")
    expect tab.is_visible("This week") and tab.count(css("tbody tr:has(strong)")) == 4
    tab.click("Previous week")
    expect tab.texts(css("tbody strong")) == ["Falcon", "Kestrel", "Osprey"]
    expect tab.texts(css("tbody .status")) == ["Overdue", "Reported", "Reported"]
    expect tab.texts(css(".stats dd")) == ["2 of 3", "10", "3", "4", "0 of 0"]
    expect tab.texts(css("tr:has([href*='{c.kestrel}']) .sr-only")) == [
      "Mine: Idle. Contractors: Drilling, hauling. Work at an idle mine, visit needed.",
      "Mine: Idle. Contractors: Hauling. Work at an idle mine.",
      "Mine: Idle. Contractors: Hauling. Work at an idle mine.",
      "Mine: Maintenance only. Contractors: Hauling. Production during maintenance.",
      "Mine: Working. Contractors: Hauling. Amended away.",
      "Mine: Working. Contractors: Drilling.",
      "Mine: Idle. Contractors: Nothing reported. Nothing found, reopened.",
    ]
    expect tab.count(css("tbody .contradiction")) == 3 and tab.count(css("tbody .reopened")) == 1
  })
}

test "a mine's record has its weeks, and any work from before it had to report" {
  play(() => {
    c = busy_weeks()
    report(c.hal, c.osprey, "h......", week: date("2027-01-04"))
    tab = c.ines.open_tab("/mines/{c.osprey}")
    expect tab.texts(css("tbody .status"))
      == ["Not due yet", "Reported", "Overdue", "Not asked for"]
    expect tab.count(css("tbody .silent")) == 4 and tab.count(css("tbody .idle")) == 6
    tab.click("Jan 4 – Jan 10, 2027")
    expect tab.is_visible("Work at a silent mine")
  })
}

test "work at a mine that didn't have to report is shown, but no report is counted as missing" {
  play(() => {
    c = busy_weeks()
    report(c.hal, c.osprey, "h......", week: date("2027-01-04"))
    tab = c.ines.open_tab("/weeks/2027-01-04")
    expect tab.texts(css("tbody strong")) == ["Osprey"]
    expect tab.texts(css(".stats dd")) == ["0 of 0", "0", "0", "1", "0 of 0"]
  })
}

test "the Weeks screen follows the latest report, unless it was opened by a week's address" {
  play(() => {
    c = cast.set_up()
    report(c.olga, c.kestrel, "I......")
    (by_menu, by_address) = (c.ines.open_tab("/"), c.ines.open_tab("/weeks/{last_week}"))
    by_menu.click("Weeks")
    expect by_menu.is_visible("Last week")

    report(c.hal, c.kestrel, "h......", week: this_week)
    wait(5s)
    expect by_menu.is_visible("This week") and by_address.is_visible("Last week")
  })
}
