import test_tabs { css }
import server/scenarios
import ./cast { Cast, ask, new_year, report, sign_off }
import ./main { play }
import ./people { invited }
import ./sign_offs { after_new_year, in_january }
import ./companies
import ./check_in

with scenarios, test_tabs

// Returns the count on the Weeks screen, and the list that it links to.
fn listed(c: Cast, week: Week = new_year) -> (Text, List<Text>) {
  tab = c.ines.open_tab("/weeks/{week}")
  count = tab.texts(css(".stats a"))[0]
  tab.click(css(".stats a"))
  expect tab.has_text(css("hgroup"), "Signed off by {count} asked for")
  (count, tab.texts(css("tbody tr")))
}

test "a week lists those that it's due from first, and counts only those that it asks" {
  play(() => {
    c = in_january()
    ask(c, c.haulco, first_day: "2026-12-16")
    ask(c, c.deep_drill, first_day: "2026-12-01", last_day: "2026-12-21")
    (pat, _) = invited("pat", :reporter, c.ines.send(Server.companies.add("pump", :contractor)))
    expect [copy c.hal, copy c.dan, copy pat].map(
      it => it.send(Server.check_in.overview(none)).due_weeks.size
    ) == [3, 4, 0]
    expect listed(c)
      == ("0 of 1", ["Haulco Overdue", "Deep Drill Not asked for", "pump Not asked for"])

    sign_off(pat)
    expect listed(c) == ("0 of 1", ["Haulco Overdue", "Deep Drill Not asked for", "pump No work"])
    expect listed(c, week: after_new_year)
      == ("0 of 1", ["Deep Drill Not asked for", "Haulco Not due yet", "pump Not asked for"])

    // A week that was never asked for doesn't become due by changing.
    report(pat, c.kestrel, "u......", week: new_year)
    expect listed(c).1
      == ["Haulco Overdue", "Deep Drill Not asked for", "pump Changed since sign-off"]
  })
}

test "a week is counted while its sign-off stands, and is due again once it changes" {
  play(() => {
    c = in_january()
    report(c.hal, c.osprey, "h......", week: new_year)
    sign_off(c.hal)
    sign_off(c.dan)
    expect listed(c) == ("2 of 2", ["Deep Drill No work", "Haulco Signed off"])

    report(c.dan, c.kestrel, ".d.....", week: new_year)
    expect listed(c) == ("1 of 2", ["Deep Drill Changed since sign-off", "Haulco Signed off"])
    expect c.dan.send(Server.check_in.overview(none)).due_weeks[0] == new_year

    sign_off(c.dan)
    expect listed(c) == ("2 of 2", ["Deep Drill Signed off", "Haulco Signed off"])
    report(c.hal, c.osprey, ".......", week: new_year)
    expect listed(c) == ("1 of 2", ["Haulco Changed since sign-off", "Deep Drill Signed off"])
  })
}
