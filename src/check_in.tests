import calls { Edit }
import test_tabs { css }
import server/scenarios
import ../share/register { MineDetails }
import ./main { play }
import ./mines
import ./scenes/accounts { invited, signed_in }
import ./scenes/cast { christmas, date, in_january, mine_of, new_year, this_week, week_before }
import ./scenes/steps { report, set_contractor_dates, sign_off }

test "an operator sees which of the weeks that have ended still lack a day"
    with scenarios, test_tabs {
  play(() => {
    c = cast.set_up()
    report(c.olga, c.kestrel, "WWWWWII", week: week_before)
    report(c.olga, c.kestrel, "WWWWW..")
    report(c.olga, c.osprey, "IIIIIII")
    report(c.olga, c.osprey, "IIMIIII")
    report(c.hal, c.osprey, "hhhhhhh", week: week_before)

    tab = c.olga.open_tab("/")
    expect tab.is_visible("2 reports are due")
    expect tab.texts(css(".due li"))
      == ["Kestrel, week of Feb 22, 2027", "Osprey, week of Feb 15, 2027"]
    expect tab.texts(css(".report-row .status"))
      == ["Not due yet", "Not due yet", "2 days due", "Filed, version 2", "Filed", "7 days due"]

    for link in ["Kestrel, week of Feb 22, 2027", "Osprey, week of Feb 15, 2027"] {
      tab.click(link)
      tab.click("Fill the blanks as Idle")
      tab.click(css("form .primary"))
    }

    expect tab.is_visible("You're up to date. Every week that has ended is reported.")
  })
}

test "only the days from a mine's first to its last are asked for" with scenarios {
  play(() => {
    c = cast.set_up()
    was = mine_of(c.orecorp, "Kestrel")
    brief = MineDetails { ..was, first_day: date("2027-02-21"), last_day: date("2027-02-23") }
    _ = c.ines.send(Server.mines.update(c.kestrel, Edit.of(was, brief)))

    overview = c.olga.send(Server.check_in.overview(none))
    missing =
      overview.weeks.map(own => own.rows.first_where(row => row.mine.id == c.kestrel)?.missing_days)
    expect missing == [none, some(2), some(1), none]
    expect overview.due.count(due => due.mine.id == c.kestrel) == 2
  })
}

test "a contractor finds a mine, and sees only its own reports" with scenarios, test_tabs {
  play(() => {
    c = cast.set_up()
    report(c.dan, c.kestrel, "d......", week: this_week)
    report(c.olga, c.kestrel, "I......", week: this_week)
    report(c.hal, c.kestrel, "hh.....", week: date("2027-02-01"))

    tab = c.hal.open_tab("/")
    expect tab.count(css(".report-row")) == 0 and tab.count(css(".due")) == 0
    tab.click("Add a mine for Feb 22 – Feb 28, 2027")
    tab.type("Mine or district", "ospr")
    tab.press("enter")
    tab.click("Friday: Hauling")
    tab.click("File report")
    expect tab.texts(css(".report-row strong")) == ["Osprey"]
    expect tab.texts(css(".report-row li:nth-child(5) .sr-only")) == ["Friday: Hauling"]

    tab.click("Earlier weeks")
    expect tab.texts(css(".week-card:has(.report-row) h2")) == ["Feb 1 – Feb 7, 2027"]
  })
}

test "a long backlog is counted, and only its newest reports are listed" with scenarios, test_tabs {
  play(() => {
    c = cast.set_up()
    was = mine_of(c.orecorp, "Kestrel")
    _ = c.ines.send(Server.mines.update(c.kestrel, Edit.of(was, MineDetails {
      ..was,
      first_day: date("2027-01-03"),
    })))

    // Kestrel owes the Sunday of one week and eight more weeks, and Osprey owes two.
    tab = c.olga.open_tab("/")
    expect tab.is_visible("11 reports are due")
    expect tab.texts(css(".due li"))[5..] == ["Kestrel, week of Feb 1, 2027", "and 5 earlier"]
  })
}

// ## Weeks to sign off

test "each week with a day between a contractor's dates is due, once it has ended" with scenarios {
  play(() => {
    c = in_january()
    for (first_day, last_day, mondays) in [
      ("2026-12-16", "", "2026-12-28 2026-12-21 2026-12-14"),
      ("2026-12-01", "2026-12-21", "2026-12-21 2026-12-14 2026-12-07 2026-11-30"),
      ("2026-12-20", "2026-12-27", "2026-12-21 2026-12-14"),
      ("2027-01-03", "2999-12-31", "2026-12-28"),
      ("2000-01-01", "2000-01-03", "2000-01-03"),
      ("2027-01-04", "", ""),
      ("2999-12-31", "", ""),
      ("", "", ""),
    ] {
      set_contractor_dates(c, c.haulco, first_day: first_day, last_day: last_day)
      due = c.hal.send(Server.check_in.overview(none)).due_weeks
      expect due.map(week => "{week}").join(" ") == mondays
    }
  })
}

test "a contractor's first screen has its due weeks, until they're signed off"
    with scenarios, test_tabs {
  play(() => {
    c = in_january()
    set_contractor_dates(c, c.haulco, first_day: "2026-12-16")
    sign_off(c.hal, week: christmas)
    report(c.hal, c.kestrel, "h......", week: christmas)
    tab = c.hal.open_tab("/")
    expect tab.is_visible("3 weeks are due to be signed off")
    expect tab.texts(css(".due li"))
      == ["Week of Dec 28, 2026", "Week of Dec 21, 2026", "Week of Dec 14, 2026"]
    expect tab.texts(css(".sign-off-row"))
      == ["Not due yet", "Overdue Sign off", "Changed since sign-off Sign off", "Overdue Sign off"]

    for (link, answer) in [
      ("Week of Dec 28, 2026", "No work at any mine"),
      ("Sign off for Dec 21 – Dec 27, 2026", "No other work at any mine"),
    ] {
      for label in [link, answer, "Sign off"] { tab.click(label) }
    }

    expect tab.is_visible("1 week is due to be signed off")
    expect tab.texts(css(".sign-off-row .status"))
      == ["Not due yet", "No work", "Signed off", "Overdue"]
    expect c.olga.open_tab("/").count(css(".sign-off-row")) == 0
  })
}

test "a contractor can reach all of a long backlog, even if no mine is registered"
    with scenarios, test_tabs {
  play(() => {
    admin = signed_in("admin")
    haulco = admin.send(Server.companies.add("Haulco", :contractor))
    blank = admin.send(Server.companies.list())[0].dates
    dated = companies.EnteredDates { ..blank, first_day: date("2027-01-03") }
    _ = admin.send(Server.companies.set_dates(haulco, Edit.of(blank, dated)))

    tab = invited("hal", :reporter, haulco).0.open_tab("/")
    expect tab.is_visible("9 weeks are due to be signed off")
    expect tab.count(css(".due > ul li")) == 6 and tab.count(css(".sign-off-row a")) == 3
    tab.click("and 3 earlier")
    tab.click("Week of Dec 28, 2026")
    expect tab.address() == "/sign-off/{new_year}"
  })
}
