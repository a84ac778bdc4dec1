import test_tabs { css }
import server/scenarios
import ./main { play }
import ./sign_offs
import ./companies
import ./check_in
import ./scenes/accounts { invited }
import ./scenes/cast { Cast, after_new_year, christmas, date, in_january, new_year }
import ./scenes/steps { report, set_contractor_dates, sign_off }

with scenarios, test_tabs

// Returns the count on the Weeks screen, and the list that it links to.
fn listed(c: Cast, week: Week = new_year) -> (Text, List<Text>) {
  tab = c.ines.open_tab("/weeks/{week}")
  count = tab.texts(css(".stats a"))[0]
  tab.click(css(".stats a"))
  expect tab.has_text(css("hgroup"), "Signed off by {count} asked for")
  (count, tab.texts(css("tbody tr")))
}

test "a week lists those that it's due from first, and counts only those that it asks" {
  play(() => {
    c = in_january()
    set_contractor_dates(c, c.haulco, first_day: "2026-12-16")
    set_contractor_dates(c, c.deep_drill, first_day: "2026-12-01", last_day: "2026-12-21")
    (pat, _) = invited("pat", :reporter, c.ines.send(Server.companies.add("pump", :contractor)))
    expect [copy c.hal, copy c.dan, copy pat].map(
      it => it.send(Server.check_in.overview(none)).due_weeks.size
    ) == [3, 4, 0]
    expect listed(c)
      == ("0 of 1", ["Haulco Overdue", "Deep Drill Not asked for", "pump Not asked for"])

    sign_off(pat)
    expect listed(c) == ("0 of 1", ["Haulco Overdue", "Deep Drill Not asked for", "pump No work"])
    expect listed(c, week: after_new_year)
      == ("0 of 1", ["Deep Drill Not asked for", "Haulco Not due yet", "pump Not asked for"])

    // A week that was never asked for doesn't become due by changing.
    report(pat, c.kestrel, "u......", week: new_year)
    expect listed(c).1
      == ["Haulco Overdue", "Deep Drill Not asked for", "pump Changed since sign-off"]
  })
}

test "a week is counted while its sign-off stands, and is due again once it changes" {
  play(() => {
    c = in_january()
    report(c.hal, c.osprey, "h......", week: new_year)
    sign_off(c.hal)
    sign_off(c.dan)
    expect listed(c) == ("2 of 2", ["Deep Drill No work", "Haulco Signed off"])

    report(c.dan, c.kestrel, ".d.....", week: new_year)
    expect listed(c) == ("1 of 2", ["Deep Drill Changed since sign-off", "Haulco Signed off"])
    expect c.dan.send(Server.check_in.overview(none)).due_weeks[0] == new_year

    sign_off(c.dan)
    expect listed(c) == ("2 of 2", ["Deep Drill Signed off", "Haulco Signed off"])
    report(c.hal, c.osprey, ".......", week: new_year)
    expect listed(c) == ("1 of 2", ["Haulco Changed since sign-off", "Deep Drill Signed off"])
  })
}

test "a contractor's page has its weeks, their mines, and every sign-off" {
  play(() => {
    c = in_january()
    set_contractor_dates(c, c.deep_drill, first_day: "2026-12-27")
    report(c.dan, c.osprey, "d......", week: christmas)
    report(c.dan, c.osprey, ".......", week: christmas)
    report(c.hal, c.osprey, "h......", week: new_year)
    sign_off(c.dan)
    report(c.dan, c.kestrel, ".d.....", week: new_year)
    sign_off(invited("dora", :reporter, c.deep_drill).0)

    tab = c.ines.open_tab(each("/register/companies", "/weeks/contractors/2026-12-28"))
    tab.click("Deep Drill")
    expect tab.texts(css(".week-card > header")) == [
      "Jan 4 – Jan 10, 2027 Not due yet",
      "Dec 28 – Jan 3, 2027 Signed off",
      "Dec 21 – Dec 27, 2026 Overdue",
    ]
    expect tab.texts(css(".history small")).map(line => line.cut_last(',').0)
      == ["dora (dora@example.com), Jan 6, 2027", "dan (dan@example.com), Jan 6, 2027"]
    expect tab.texts(css(".mine-work")) == ["Kestrel Tuesday: Drilling", "No work at any mine"]
    expect tab.texts(css(".week-card a")) == ["Kestrel", "Osprey"]
    tab.click(css("a", text: "Osprey"))
    expect tab.address() == "/mines/{c.osprey}/2026-12-21"
  })
}

test "a contractor's pages skip the weeks that have nothing, and miss none that was signed off" {
  play(() => {
    c = in_january()
    set_contractor_dates(c, c.haulco, first_day: "")
    tab = c.ines.open_tab("/contractors/{c.haulco}")
    expect tab.is_visible("No week has been asked for, reported on or signed off.")

    set_contractor_dates(c, c.haulco, first_day: "2026-01-05", last_day: "2026-04-05")
    sign_off(c.hal, week: date("2000-01-03"))
    report(c.hal, c.kestrel, "h......", week: new_year)
    tab.reload()
    expect tab.count(css(".week-card")) == 13
    tab.click("Earlier weeks")
    expect tab.texts(css(".week-card > header"))
      == ["Jan 5 – Jan 11, 2026 Overdue", "Jan 3 – Jan 9, 2000 No work"]
    expect not tab.is_visible("Earlier weeks")
    expect c.ines.send(Server.contractors.one(c.orecorp, none)) fails e and e.kind is :not_found
  })
}

test "a week's many sign-offs come five at a time, for inspectors and for its own people" {
  play(() => {
    c = in_january()
    sign_off(c.hal, week: christmas)
    for number in 1..=11 {
      report(c.hal, c.kestrel, if number % 2 == 1 { "h......" } else { "......." }, week: new_year)
      sign_off(c.hal)
    }

    tab = if each(true, false) {
      c.ines.open_tab("/contractors/{c.haulco}")
    } else {
      c.hal.open_tab("/sign-off/{new_year}")
    }

    for numbers in ["11 10 9 8 7", "6 5 4 3 2"] {
      shown = tab.texts(css(".history .titled strong"))[..5]
      expect shown.join(" ").replace("Sign-off ", "") == numbers
      tab.click("Earlier sign-offs")
    }

    expect tab.texts(css(".history > li"))[0].ends_with("Kestrel Monday: Hauling")
    expect tab.texts(css(".history .titled strong"))[0] == "Sign-off 1"
    expect not tab.is_visible("Earlier sign-offs")
    for before in [Int.min_value(), 0, Int.max_value()] {
      shown = c.hal.send(Server.sign_offs.one(new_year, before)).sign_offs
      expect shown.size == if before > 0 { 5 } else { 0 }
    }
  })
}
