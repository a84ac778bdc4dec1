// What inspectors are shown of work that a sign-off left out.
import test_tabs { css }
import server/scenarios
import ./main { play }
import ./scenes/cast { Cast, christmas, in_january, new_year }
import ./scenes/readings { downloaded, stages, standing }
import ./scenes/steps { report, review, sign_off }

with scenarios, test_tabs

// Returns what the download says of the contractors, on each of the week's listed days.
fn downloaded_work(c: Cast) -> List<Text> {
  downloaded(c).filter(day => day.date >= "{new_year}").map(day => day.work)
}

fn row_names(c: Cast) -> List<Text> {
  c.ines.open_tab("/review?search=kestrel").texts(css("tbody tr:first-child td:nth-child(5)"))
}

fn week_work(c: Cast) -> List<Text> {
  c.ines.open_tab("/mines/{c.kestrel}/{new_year}").texts(css(".side-by-side .titled"))
}

test "work that's added after a sign-off is marked, and signing off again doesn't clear that" {
  play(() => {
    c = in_january()
    sign_off(c.dan)
    report(c.dan, c.kestrel, ".d.....", week: new_year)
    if each(false, true) { sign_off(c.dan) }

    expect stages(c, c.kestrel, week: new_year) == ".I....."
    expect row_names(c) == ["Deep Drill (added after sign-off)"]
    expect downloaded_work(c) == ["Deep Drill: Drilling (added after sign-off)"]
    expect week_work(c) == ["Drilling (added after sign-off) Deep Drill"]
  })
}

test "only a day that was changed after a sign-off is marked, and only until it's changed back" {
  play(() => {
    c = in_january()
    report(c.hal, c.kestrel, "uu.....", week: new_year)
    sign_off(c.hal)
    report(c.hal, c.kestrel, "h......", week: christmas, note: "")
    expect standing(c.hal) == :signed_off

    report(c.hal, c.kestrel, "hu.....", week: new_year)
    expect downloaded_work(c) == ["Haulco: Hauling (added after sign-off)", "Haulco: Pumping"]
    expect week_work(c) == ["Hauling (added after sign-off) Haulco", "Pumping Haulco"]
    expect row_names(c) == ["Haulco (added after sign-off for Mon)"]

    report(c.hal, c.kestrel, "uu.....", week: new_year)
    expect downloaded_work(c) == ["Haulco: Pumping", "Haulco: Pumping"]
    expect week_work(c) == ["Pumping Haulco", "Pumping Haulco"] and row_names(c) == ["Haulco"]
    expect standing(c.hal) == :changed
  })
}

test "a row only marks work as added after a sign-off if it lists that day" {
  play(() => {
    c = in_january()
    report(c.hal, c.kestrel, "h.h....", week: new_year)
    sign_off(c.hal)
    report(c.hal, c.kestrel, "hh.....", week: new_year)
    report(c.dan, c.kestrel, "..d....", week: new_year)
    expect row_names(c) == ["Deep Drill, Haulco (taken back for Wed; added after sign-off for Tue)"]

    review(c.ines, c.kestrel, [:tuesday], :explained, week: new_year)
    expect row_names(c) == ["Deep Drill, Haulco (taken back for Wed)"]
    expect c.ines.open_tab("/review?shelf=reviewed").texts(css("tbody td:nth-child(5)"))
      == ["Haulco (added after sign-off)"]
  })
}
