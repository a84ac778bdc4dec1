// What inspectors are shown of a contradiction that has been softened or taken back.
import test_tabs { css }
import server/scenarios { kill, move_clock, start }
import ./main { play }
import ./scenes/cast { Cast, new_year }
import ./scenes/readings { downloaded }
import ./scenes/steps { add_mine, report, review, set_mine_dates }

with scenarios

// Returns the finding, the stage and the earlier finding of each line in the download.
fn verdicts(c: Cast) -> List<Text> {
  downloaded(c).map(day => "{day.finding}|{day.stage}|{day.earlier_finding}")
}

fn soften_osprey() -> Cast {
  c = cast.set_up()
  set_mine_dates(c, c.osprey)
  report(c.olga, c.osprey, "III....", week: new_year)
  report(c.hal, c.osprey, "hhh....", week: new_year)
  report(c.olga, c.osprey, ".MW....", week: new_year)
  c
}

test "a day keeps its earlier finding through a review, until it's as bad again" {
  play(() => {
    c = soften_osprey()
    expect verdicts(c) == [
      "Work at a silent mine|open|Work at an idle mine",
      "Production during maintenance|open|Work at an idle mine",
      "|amended away|Work at an idle mine",
    ]

    review(c.ines, c.osprey, [:tuesday], :explained, week: new_year)
    report(c.olga, c.osprey, "IMW....", week: new_year)
    expect verdicts(c) == [
      "Work at an idle mine|open|",
      "Production during maintenance|reviewed|Work at an idle mine",
      "|amended away|Work at an idle mine",
    ]
  })
}

test "the lists and the mine's week show an earlier finding, and the totals ignore it"
    with test_tabs {
  play(() => {
    c = soften_osprey()
    tab = c.ines.open_tab("/review")
    expect tab.texts(css(".totals dd")) == ["1", "1", "0", "0"]
    expect tab.texts(css(".summary > div")) == [
      "Production during maintenance 1 day",
      "Work at a silent mine 1 day",
      "Earlier finding: Work at an idle mine Mon, Tue",
    ]
    tab.click("Amended away")
    expect tab.texts(css(".summary > div"))
      == ["Amended away 1 day", "Earlier finding: Work at an idle mine Wed"]

    review(c.ines, c.osprey, [:tuesday], :explained, week: new_year)
    tab.click("Reviewed")
    expect tab.texts(css(".summary .earlier")) == ["Earlier finding: Work at an idle mine"]
    tab.click("Osprey, Dec 28 – Jan 3, 2027")
    expect tab.texts(css(".verdict"))[..4] == [
      "Work at a silent mine To review Earlier finding: Work at an idle mine",
      "Production during maintenance Explained Earlier finding: Work at an idle mine",
      "Amended away Earlier finding: Work at an idle mine",
      "",
    ]
  })
}

test "a day that gets worse has no earlier finding, and afterward has the worst" {
  play(() => {
    c = cast.set_up()
    merlin = add_mine(c, c.orecorp, "Merlin")
    report(c.olga, merlin, "M......", week: new_year)
    report(c.hal, merlin, "h......", week: new_year)
    report(c.olga, merlin, "I......", week: new_year)
    expect verdicts(c) == ["Work at an idle mine|open|"]
    report(c.olga, merlin, "W......", week: new_year)
    expect verdicts(c) == ["|amended away|Work at an idle mine"]
  })
}

test "reports that never stood at the same time were never a contradiction" {
  play(() => {
    c = cast.set_up()
    kite = add_mine(c, c.orecorp, "Kite")
    report(c.olga, kite, "I......", week: new_year)
    report(c.olga, kite, "W......", week: new_year)
    report(c.hal, kite, "hh.....", week: new_year)
    report(c.olga, kite, "WW.....", week: new_year)
    expect verdicts(c).is_empty()
  })
}

test "neither a clock that's set back nor a restart changes which version came first" {
  play(() => {
    c = cast.set_up()
    report(c.olga, c.kestrel, "II.....")
    report(c.olga, c.kestrel, "IW.....")
    move_clock(-1h)
    report(c.hal, c.kestrel, "hh.....")
    report(c.olga, c.kestrel, "W......")
    report(c.hal, c.kestrel, "h......")
    kill()
    start([])
    expect verdicts(c) == ["|amended away|Work at an idle mine", "|amended away|"]
  })
}

// ## Work that's taken back

test "a contractor that takes back its work is still named" with test_tabs {
  play(() => {
    c = cast.set_up()
    harrier = add_mine(c, c.orecorp, "Harrier")
    report(c.olga, harrier, "I......", week: new_year)
    report(c.hal, harrier, "h......", week: new_year)
    report(c.hal, harrier, ".......", week: new_year)

    tab = c.ines.open_tab("/review?shelf=amended_away")
    expect tab.texts(css(".earlier")) == ["Earlier finding: Work at an idle mine"]
    expect tab.texts(css("tbody td:nth-child(5)")) == ["Haulco (taken back)"]
    expect c.ines.get("/findings.csv").body.lines()[1..] == [
      "2026-12-28,Harrier,North Range,Orecorp,Idle,Haulco: taken back,,amended away,,,,Work at an idle mine",
    ]
  })
}

test "a row says which days were taken back, if the contractor stands by others" with test_tabs {
  play(() => {
    c = cast.set_up()
    report(c.olga, c.kestrel, "IIIW...")
    report(c.dan, c.kestrel, "d......")
    report(c.hal, c.kestrel, "hhhh...")
    report(c.hal, c.kestrel, ".r.....")

    // Wednesday is on another list, and Thursday is on none.
    tab = c.ines.open_tab("/review")
    expect tab.texts(css("tbody td:nth-child(5)")) == ["Deep Drill, Haulco (taken back for Mon)"]

    // A visit's card only names those who still say that they were on site.
    review(c.ines, c.kestrel, [:monday], :needs_visit)
    tab.click("Visits")
    expect tab.has_text(css(".request"), "On site: Deep Drill.")
  })
}
