// Colleagues who fill in one report at the same time, or one person on two devices.
import test_tabs { BrowserTab, css }
import server/scenarios { TestClient, wait }
import ../share/entries { Entries }
import ./cast { Cast, days, last_week, on_thursday, report }
import ./main { play }
import ./people { invited }
import ./reports

with scenarios, test_tabs

fn versions(reporter: TestClient, c: Cast) -> List<Entries> {
  reporter.send(Server.reports.one(c.kestrel, last_week)).versions.map(it => it.entries)
}

fn file(tab: BrowserTab) { tab.click(css("main form .primary")) }

fn is_filed(tab: BrowserTab) -> Bool { tab.address() == "/reports" }

test "colleagues who fill in different days both keep theirs" {
  play(() => {
    c = on_thursday()
    (reporter, company_id, choice, letter) =
      each((copy c.hal, copy c.haulco, "Hauling", "h"), (copy c.olga, copy c.orecorp, "Idle", "I"))
    (colleague, _) = invited("hana", :reporter, company_id)
    (theirs, both) = (days("xx.....".replace("x", letter)), days("xx..x..".replace("x", letter)))
    address = "/reports/2027-02-22/{c.kestrel}"
    var tab = reporter.open_tab(address)
    tab.click("Friday: {choice}")

    when = each("open", "closed", "on its way")
    if when == "closed" { tab.close() }
    if when == "on its way" {
      tab.set_network(:late_request(1s))
      file(tab)
    }

    report(colleague, c.kestrel, "xx.....".replace("x", letter), note: "")
    if when == "closed" { tab = reporter.open_tab(address) }
    wait(5s)
    expect ["Monday", "Tuesday", "Friday"].all(day => tab.is_checked("{day}: {choice}"))

    if when != "on its way" { file(tab) }
    if not is_filed(tab) { file(tab) }
    expect versions(reporter, c) == [theirs, both]
  })
}

test "if both changed a day, the later one is told what it has, and chooses" {
  play(() => {
    c = on_thursday()
    tab = c.hal.open_tab("/reports/2027-02-22/{c.kestrel}")
    tab.click("Monday: Drilling")
    tab.click("Friday: Drilling")
    report(invited("hana", :reporter, c.haulco).0, c.kestrel, "hh.....")
    wait(5s)
    for _ in 0..2 {
      file(tab)
      expect versions(c.hal, c) == [days("hh.....")]
      expect tab.has_text(css("main form"), "Monday now has: Hauling")
    }

    if each(true, false) {
      tab.click("Keep mine")
      file(tab)
      expect tab.is_visible("Say why you're changing what was reported.")
      tab.type("Reason for the change", "It was the drill rig")
      file(tab)
      expect versions(c.hal, c) == [days("hh....."), days("dh..d..")]
    } else {
      tab.click("Use theirs")
      file(tab)
      expect versions(c.hal, c) == [days("hh....."), days("hh..d..")]
    }
  })
}
