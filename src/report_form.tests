// The form in which a week is filled in, when it's used by keyboard or is interrupted.
import test_tabs { BrowserTab, css }
import server/scenarios
import ./cast { days, last_week }
import ./main { play }
import ./reports

with scenarios, test_tabs

test "an arrow key chooses another status for the same day" {
  play(() => {
    c = cast.set_up()
    tab = c.olga.open_tab("/reports/2027-02-22/{c.kestrel}")
    tab.click("Fill the blanks as Idle")
    tab.click("Monday: Working")
    tab.press("arrowdown")
    tab.click("File report")
    expect c.olga.send(Server.reports.one(c.kestrel, last_week)).entries == days("MIIIIII")
  })
}
