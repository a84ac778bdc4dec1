import test_tabs { css }
import server/scenarios
import ./main { play }
import ../share/weeks { Week }
import ./scenes/cast { Cast, after_new_year, christmas, date, in_january, new_year }
import ./scenes/steps { report, set_contractor_dates, set_mine_dates, sign_off }

with scenarios, test_tabs

// Returns whom the mine's week is waiting on, as its own screen and both boards have to agree.
fn awaited(c: Cast, mine_id: Str, week: Week) -> Text {
  tab = c.ines.open_tab("/mines/{mine_id}/{week}")
  shown = tab.texts(css(".waiting"))
  for address in ["/weeks/{week}", "/mines/{mine_id}"] {
    tab.visit(address)
    expect tab.texts(css("tr:has([href='/mines/{mine_id}/{week}']) .waiting")) == shown
  }

  tab.close()
  shown.join("")
}

test "a mine's week waits on those that filed there in the last four, until they sign it off" {
  set_time_limit(2m)
  play(() => {
    c = in_january()
    report(c.hal, c.kestrel, "h......", week: date("2026-11-30"))
    report(c.hal, c.kestrel, ".......", week: date("2026-11-30"))
    report(c.dan, c.kestrel, "d......", week: date("2026-11-23"))
    expect awaited(c, c.kestrel, christmas) == "Waiting on Deep Drill, Haulco"
    expect awaited(c, c.kestrel, new_year) == "Waiting on Haulco"
    expect awaited(c, c.kestrel, after_new_year) == ""
    expect awaited(c, c.kestrel, date("2026-11-23")) == "Waiting on Deep Drill"
    expect awaited(c, c.osprey, new_year) == ""

    // The only week that's listed is the one with Deep Drill's work.
    tab = c.ines.open_tab("/review")
    expect tab.texts(css("tbody td:nth-child(2)")) == ["Nov 23 – Nov 29, 2026"]
    expect tab.texts(css(".totals dd")) == ["0", "1", "0", "0"]

    sign_off(c.hal)
    expect awaited(c, c.kestrel, new_year) == ""
    expect awaited(c, c.kestrel, christmas) == "Waiting on Deep Drill, Haulco"
  })
}

test "a mine's week waits again once a signed week changes, unless that week isn't asked for" {
  play(() => {
    c = in_january()
    sign_off(c.dan)
    report(c.dan, c.kestrel, ".d.....", week: new_year)
    expect awaited(c, c.kestrel, new_year) == "Waiting on Deep Drill"
    set_contractor_dates(c, c.deep_drill, last_day: "2026-12-27")
    expect awaited(c, c.kestrel, new_year) == ""
  })
}

test "the boards show a waiting week after the mine's last day, and count no more for that" {
  play(() => {
    c = in_january()
    set_mine_dates(c, c.kestrel, last_day: "2026-12-20")
    report(c.hal, c.kestrel, "h......", week: date("2026-12-14"))
    expect awaited(c, c.kestrel, christmas) == "Waiting on Haulco"
    expect c.ines.open_tab("/weeks/{christmas}").texts(css(".stats dd"))
      == ["0 of 1", "0", "0", "0", "0 of 2"]
  })
}
