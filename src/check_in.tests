import calls { Edit }
import test_tabs { css }
import server/scenarios
import ./cast { report, this_week, week_before }
import ./main { play }
import ./mines { Details, date, mine_of }

test "an operator sees which of the weeks that have ended still lack a day"
    with scenarios, test_tabs {
  play(() => {
    c = cast.set_up()
    report(c.olga, c.kestrel, "WWWWWII", week: week_before)
    report(c.olga, c.kestrel, "WWWWW..")
    report(c.olga, c.osprey, "IIIIIII")
    report(c.olga, c.osprey, "IIMIIII")
    report(c.hal, c.osprey, "hhhhhhh", week: week_before)

    tab = c.olga.open_tab("/")
    expect tab.is_visible("2 reports are due")
    expect tab.texts(css(".due li"))
      == ["Kestrel, week of Feb 22, 2027", "Osprey, week of Feb 15, 2027"]
    expect tab.texts(css(".report-row .status"))
      == ["Not due yet", "Not due yet", "2 days due", "Filed, version 2", "Filed", "7 days due"]

    for link in ["Kestrel, week of Feb 22, 2027", "Osprey, week of Feb 15, 2027"] {
      tab.click(link)
      tab.click("Fill the blanks as Idle")
      tab.click(css("form .primary"))
    }

    expect tab.is_visible("You're up to date. Every week that has ended is reported.")
  })
}

test "only the days from a mine's first to its last are asked for" with scenarios {
  play(() => {
    c = cast.set_up()
    was = mine_of(c.orecorp, "Kestrel")
    brief = Details { ..was, first_day: date("2027-02-21"), last_day: date("2027-02-23") }
    _ = c.ines.send(Server.mines.update(c.kestrel, Edit.of(was, brief)))

    overview = c.olga.send(Server.check_in.overview(none))
    missing =
      overview.weeks.map(own => own.rows.first_where(row => row.mine.id == c.kestrel)?.missing_days)
    expect missing == [none, some(2), some(1), none]
    expect overview.due.count(due => due.mine.id == c.kestrel) == 2
  })
}

test "a contractor finds a mine, and sees only its own reports" with scenarios, test_tabs {
  play(() => {
    c = cast.set_up()
    report(c.dan, c.kestrel, "d......", week: this_week)
    report(c.olga, c.kestrel, "I......", week: this_week)
    report(c.hal, c.kestrel, "hh.....", week: date("2027-02-01"))

    tab = c.hal.open_tab("/")
    expect tab.count(css(".report-row")) == 0 and tab.count(css(".due")) == 0
    tab.click("Add a mine for Feb 22 – Feb 28, 2027")
    tab.type("Mine or district", "ospr")
    tab.press("enter")
    tab.click("Friday: Hauling")
    tab.click("File report")
    expect tab.texts(css(".report-row strong")) == ["Osprey"]
    expect tab.texts(css(".report-row li:nth-child(5) .sr-only")) == ["Friday: Hauling"]

    tab.click("Earlier weeks")
    expect tab.texts(css(".week-card:has(.report-row) h2")) == ["Feb 1 – Feb 7, 2027"]
  })
}

test "a long backlog is counted, and only its newest reports are listed" with scenarios, test_tabs {
  play(() => {
    c = cast.set_up()
    was = mine_of(c.orecorp, "Kestrel")
    _ = c.ines.send(Server.mines.update(c.kestrel, Edit.of(was, Details {
      ..was,
      first_day: date("2027-01-03"),
    })))

    // Kestrel owes the Sunday of one week and eight more weeks, and Osprey owes two.
    tab = c.olga.open_tab("/")
    expect tab.is_visible("11 reports are due")
    expect tab.texts(css(".due li"))[5..] == ["Kestrel, week of Feb 1, 2027", "and 5 earlier"]
  })
}
