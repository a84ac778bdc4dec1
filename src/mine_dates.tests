// Reports on the days before a mine's first, and after its last.
import test_tabs { BrowserTab, css }
import extra/data_table { Query }
import server/scenarios { wait }
import ../share/weeks { Weekday }
import ./check_in
import ./companies
import ./docket
import ./main { play }
import ./reports
import ./scenes/cast { last_week, new_year, week_before }
import ./scenes/readings { stages }
import ./scenes/steps { add_mine, days, report, set_contractor_dates, set_mine_dates }

with scenarios

test "a former operator can't clear a finding on a day after the mine's last" {
  play(() => {
    c = cast.set_up()
    set_mine_dates(c, c.kestrel, last_day: "2026-12-30")
    report(c.hal, c.kestrel, "...h...", week: new_year)
    expect report(c.olga, c.kestrel, "IIIW...", week: new_year) fails e
      and e.message
        == "You can't change Thursday. Kestrel's first day is Jan 6, 2025, and its last is Dec 30, 2026."
    expect c.olga.send(Server.reports.one(c.kestrel, new_year)).versions.is_empty()
    expect stages(c, c.kestrel, week: new_year) == "...S..."

    report(c.olga, c.kestrel, "III....", week: new_year)
    own = c.olga.send(Server.check_in.overview(new_year)).weeks[0]
    expect own.rows.map(row => (row.mine.name, row.missing_days)) == [("Kestrel", 0)]
    expect c.ines.send(Server.docket.list(:to_review, Query {})).total == 1
  })
}

test "an operator can't report on a day before the mine's first" {
  play(() => {
    c = cast.set_up()
    falcon = add_mine(c, c.orecorp, "Falcon", first_day: "2026-12-31")
    expect report(c.olga, falcon, "..W....", week: new_year) fails e
      and e.message == "You can't change Wednesday. Falcon's first day is Dec 31, 2026."
    report(c.olga, falcon, "...IIII", week: new_year)
  })
}

test "days that were reported before the dates moved stay, and the others can be amended" {
  play(() => {
    c = cast.set_up()
    heron = add_mine(c, c.orecorp, "Heron")
    report(c.olga, heron, "IIIIIII", week: new_year)
    set_mine_dates(c, heron, last_day: "2026-12-30")
    report(c.olga, heron, "MIIIIII", week: new_year)
    for letters in ["MIIIWII", "MIII.II"] {
      expect report(c.olga, heron, letters, week: new_year) fails e
        and e.message.starts_with("You can't change Friday.")
    }

    expect c.olga.send(Server.reports.one(heron, new_year)).entries == days("MIIIIII")
    report(c.hal, heron, "....h..", week: new_year)
    expect stages(c, heron, week: new_year) == "....I.."
  })
}

// ## Through the page

// Has a letter for each day: x if all of its choices are offered, and a dot if none is.
fn offered(tab: BrowserTab, choices: [Str]) -> Text {
  Weekday.all
    .map(day => match choices.count(choice => tab.is_disabled("{day.long}: {choice}")) {
      0 => "x"
      disabled if disabled == choices.size => "."
      else => "?"
    })
    .join("")
}

const statuses: [Str] = ["Working", "Maintenance only", "Idle", "Not reported"]

test "an operator's form offers only the mine's days, and fills only those blanks" with test_tabs {
  play(() => {
    c = cast.set_up()
    (first_day, last_day, own_days, notice) = each(
      ("2026-12-31", "", "...xxxx", "First day: Dec 31, 2026"),
      ("2026-12-28", "2026-12-30", "xxx....", "Last day: Dec 30, 2026"),
      ("2026-12-29", "2027-01-02", ".xxxxx.", "First day: Dec 29, 2026 · Last day: Jan 2, 2027"),
      ("2026-12-28", "2027-01-03", "xxxxxxx", ""),
    )
    set_mine_dates(c, c.kestrel, first_day: first_day, last_day: last_day)
    tab = c.olga.open_tab("/reports/2026-12-28/{c.kestrel}")
    expect offered(tab, statuses) == own_days
    expect tab.texts(css("form .alert strong")).join("") == notice

    tab.click("Fill the blanks as Idle")
    tab.click("File report")
    expect c.olga.send(Server.reports.one(c.kestrel, new_year)).entries
      == days(own_days.replace("x", "I"))
  })
}

test "a form shows the days that were reported before the dates moved, and files them unchanged"
    with test_tabs {
  play(() => {
    c = cast.set_up()
    report(c.olga, c.kestrel, "IIIII..")
    set_mine_dates(c, c.kestrel, last_day: "2027-02-24")
    tab = c.olga.open_tab("/reports/2027-02-22/{c.kestrel}")
    expect tab.is_checked("Friday: Idle") and offered(tab, statuses) == "xxx...."
    tab.click("Monday: Maintenance only")
    tab.click("Fill the blanks as Working")
    tab.type("Reason for the change", "The pump was repaired")
    tab.click("File new version")
    expect c.olga.send(Server.reports.one(c.kestrel, last_week)).entries == days("MIIII..")
  })
}

test "a day that was entered but not filed before the dates moved doesn't block the form"
    with test_tabs {
  play(() => {
    c = cast.set_up()
    report(c.olga, c.kestrel, "....I..")
    address = "/reports/2027-02-22/{c.kestrel}"
    tab = c.olga.open_tab(address)
    tab.click("Fill the blanks as Idle")
    tab.click("Friday: Working")
    is_away = each(false, true)
    if is_away { tab.click("All your reports") }
    set_mine_dates(c, c.kestrel, last_day: "2027-02-24")
    wait(5s)
    if is_away {
      tab.visit(address)
      expect tab.is_visible("These couldn't be put back:") and tab.is_visible("Monday: Idle")
      tab.click("Fill the blanks as Idle")
    }

    expect tab.is_checked("Thursday: Not reported") and tab.is_checked("Friday: Idle")
    tab.click("File new version")
    expect c.olga.send(Server.reports.one(c.kestrel, last_week)).entries == days("III.I..")
  })
}

test "an operator isn't offered a mine for a week that has none of its days" with test_tabs {
  play(() => {
    tab = cast.set_up().olga.open_tab("/reports?from=2026-12-28")
    expect tab.count(css(".week-card")) == 4 and tab.count(css(".week-card :is(a, button)")) == 0
  })
}

test "a contractor sees the date that a week runs past, and may still report any day"
    with test_tabs {
  play(() => {
    c = cast.set_up()
    set_mine_dates(c, c.kestrel, last_day: "2026-12-30")
    set_mine_dates(c, c.osprey)
    gold = c.ines.send(Server.companies.add("Gold", :operator))
    _ = add_mine(c, gold, "Falcon", first_day: "2026-12-31")

    tab = c.hal.open_tab("/reports?from=2026-12-28")
    tab.click("Add a mine for Dec 21 – Dec 27, 2026")
    expect tab.texts(css("[role=option]"))
      == ["Falcon North Range First day: Dec 31, 2026", "Kestrel North Range", "Osprey North Range"]
    tab.click("Cancel")

    tab.click("Add a mine for Dec 28 – Jan 3, 2027")
    expect tab.texts(css("[role=option]")) == [
      "Falcon North Range First day: Dec 31, 2026",
      "Kestrel North Range Last day: Dec 30, 2026",
      "Osprey North Range",
    ]
    tab.click(css("[role=option]:nth-child(2)"))
    expect tab.texts(css("form .alert strong")) == ["Last day: Dec 30, 2026"]
    expect offered(tab, ["Hauling", "Repairs"]) == "xxxxxxx"
    tab.click("Thursday: Hauling")
    tab.click("File report")
    expect stages(c, c.kestrel, week: new_year) == "...S..."
  })
}

test "an inspector sees the first or last day that a mine's week runs past" with test_tabs {
  play(() => {
    c = cast.set_up()
    for (first_day, last_day, shown) in [
      ("2025-01-06", "2027-01-01", "Last day: Jan 1, 2027"),
      ("2026-12-29", "", "First day: Dec 29, 2026"),
      ("2026-12-28", "2027-01-03", ""),
    ] {
      set_mine_dates(c, c.kestrel, first_day: first_day, last_day: last_day)
      tab = c.ines.open_tab("/mines/{c.kestrel}/2026-12-28")
      expect tab.texts(css(".alert strong")).join("") == shown
    }
  })
}

test "a mine's or a contractor's first day may also be its last" with test_tabs {
  play(() => {
    c = cast.set_up()
    set_mine_dates(c, c.kestrel, first_day: "2027-02-24", last_day: "2027-02-24")
    expect report(c.olga, c.kestrel, ".I.....") fails e
      and e.message
        == "You can't change Tuesday. Kestrel's first day is Feb 24, 2027, and its last is Feb 24, 2027."
    report(c.olga, c.kestrel, "..I....")
    tab = c.ines.open_tab("/weeks/{last_week}")
    expect tab.texts(css("tr:has([href*='{c.kestrel}']) .status")) == ["Reported"]
    tab.click("Kestrel")
    expect tab.is_visible("First day: Feb 24, 2027 · Last day: Feb 24, 2027")

    set_contractor_dates(c, c.haulco, first_day: "2027-02-21", last_day: "2027-02-21")
    expect c.hal.send(Server.check_in.overview(none)).due_weeks == [week_before]
  })
}
