import tasks
import test_tabs { BrowserTab, css }
import server/scenarios { becomes_true, kill, start, wait }
import ./main { play }
import ./scenes/accounts { invited }
import ./scenes/cast { last_week, week_before }
import ./scenes/readings { stages }
import ./scenes/steps { filing, report, review, reviewing }

with scenarios

test "each day is compared, whichever report comes first" {
  play(() => {
    c = cast.set_up()
    report(c.olga, c.kestrel, "WMMII..")
    report(c.hal, c.kestrel, "hhrr.h.")
    expect stages(c, c.kestrel) == ".P.I.S."

    report(c.hal, c.osprey, "hhrr.h.")
    expect stages(c, c.osprey) == "SSSS.S."
    report(c.olga, c.osprey, "WMMII..")
    expect stages(c, c.osprey) == ".P.I.S."
  })
}

test "reports on another mine or another week contradict nothing" {
  play(() => {
    c = cast.set_up()
    report(c.olga, c.kestrel, "IIIIIII")
    report(c.hal, c.osprey, "h......")
    report(c.hal, c.kestrel, "......h", week: week_before)
    expect stages(c, c.kestrel) == "......."
    expect stages(c, c.osprey) == "S......"
    expect stages(c, c.kestrel, week: week_before) == "......S"
  })
}

test "an amendment reopens its own day, and changing it back doesn't close it" {
  play(() => {
    c = cast.set_up()
    report(c.olga, c.kestrel, "IIIIIII")
    report(c.hal, c.kestrel, "hhhh...")
    review(c.ines, c.kestrel, [:monday, :tuesday, :wednesday], :explained)
    expect stages(c, c.kestrel) == "rrrI..."

    report(c.olga, c.kestrel, "IWIWIIW")
    expect stages(c, c.kestrel) == "rRra..."
    report(c.olga, c.kestrel, "IIIIIII")
    kill()
    start([])
    expect stages(c, c.kestrel) == "rRrI..."

    review(c.ines, c.kestrel, [:tuesday], :explained)
    report(c.hal, c.kestrel, ".hhh...")
    report(c.dan, c.kestrel, "..d....")
    expect stages(c, c.kestrel) == "RrRI..."
  })
}

test "a mine's late report reopens a silent day that was reviewed" {
  play(() => {
    c = cast.set_up()
    report(c.hal, c.kestrel, "hh.....")
    review(c.ines, c.kestrel, [:monday], :needs_visit)
    report(c.olga, c.kestrel, "WWWWWII")
    expect stages(c, c.kestrel) == "R......"
    expect c.ines.send(Server.reviews.case_file(c.kestrel, last_week)).days[0].needs_visit()
  })
}

test "a review is refused if a report has changed since, even if it was changed back" {
  play(() => {
    c = cast.set_up()
    report(c.hal, c.kestrel, "h......")
    late = reviewing(c.ines, c.kestrel, [:monday], :explained)
    report(c.hal, c.kestrel, "b......")
    report(c.hal, c.kestrel, "h......")
    expect c.ines.send(late) fails e and e.message.starts_with("A report or a review has come in")
    expect stages(c, c.kestrel) == "S......"
  })
}

test "a review is refused after a first report or another review, but only of that mine's week" {
  play(() => {
    c = cast.set_up()
    report(c.hal, c.kestrel, "hh.....")
    late = reviewing(c.ines, c.kestrel, [:monday], :explained)
    report(c.hal, c.osprey, "h......")
    report(c.hal, c.kestrel, "h......", week: week_before)
    review(c.ines, c.osprey, [:monday], :needs_visit)
    c.ines.send(late)

    now_late = reviewing(c.ines, c.kestrel, [:tuesday], :explained)
    match each("operator", "contractor", "inspector") {
      "operator" => report(c.olga, c.kestrel, "......W")
      "contractor" => report(c.dan, c.kestrel, "......d")
      else => review(c.ines, c.kestrel, [:monday], :needs_visit)
    }

    expect c.ines.send(now_late) fails e
      and e.message.starts_with("A report or a review has come in")
    expect stages(c, c.kestrel).starts_with("rS")
  })
}

test "only an inspector reviews, and only days that have something to review" {
  play(() => {
    c = cast.set_up()
    report(c.hal, c.kestrel, "h......")
    for reporter in [copy c.olga, copy c.hal] {
      expect reporter.send(reviewing(c.ines, c.kestrel, [:monday], :explained)) fails e
        and e.kind is :forbidden
      expect reporter.send(Server.reviews.case_file(c.kestrel, last_week)) fails e
        and e.kind is :forbidden
    }

    expect review(c.ines, c.kestrel, [], :explained) fails e
      and e.message.starts_with("Choose the days")
    expect review(c.ines, c.kestrel, [:monday, :friday], :explained) fails e
      and e.message == "There's nothing to review on Friday."
  })
}

test "when two inspectors and an operator act at once, no review stands on an unseen report" {
  play(() => {
    c = cast.set_up()
    (ivan, _) = invited("ivan", :inspector)
    report(c.olga, c.kestrel, "IIIIIII")
    report(c.hal, c.kestrel, "h......")
    racing = [
      c.ines.new_call(reviewing(c.ines, c.kestrel, [:monday], :explained)),
      ivan.new_call(reviewing(ivan, c.kestrel, [:monday], :needs_visit)),
      c.olga.new_call(filing(c.olga, c.kestrel, "MIIIIII")),
    ]
    simulate(only: [], () => {
      saved = tasks.map_index(3, i => racing[i].send().status() == 200)
      expect saved[2] and not (saved[0] and saved[1])
      expect stages(c, c.kestrel) == if saved[0] or saved[1] { "R......" } else { "P......" }
    })
  })
}

test "an amendment is saved once, and reopens its day, even if the server or its disk fails" {
  play(() => {
    c = cast.set_up()
    report(c.olga, c.kestrel, "IIIIIII")
    report(c.hal, c.kestrel, "h......")
    review(c.ines, c.kestrel, [:monday], :explained)
    (same_call, amendment) =
      (c.olga.with_header("idempotency-key", "k1"), filing(c.olga, c.kestrel, "WIIIIII"))
    _ = simulate(() => same_call.post_call(amendment))
    _ = same_call.send(amendment)
    expect c.olga.send(Server.reports.one(c.kestrel, last_week)).versions.size == 2
    expect stages(c, c.kestrel) == "R......"
  })
}

// ## Through the page

test "an inspector sees both accounts of each day, and reviews some of them" with test_tabs {
  play(() => {
    c = cast.set_up()
    report(c.olga, c.kestrel, "WMMI..I")
    report(c.hal, c.kestrel, "hhrrh..")
    report(c.dan, c.kestrel, "...d...")
    tab = c.ines.open_tab("/mines/{c.kestrel}/2027-02-22")
    expect tab.texts(css(".side-by-side td:nth-of-type(1)")) == [
      "Working", "Maintenance only", "Maintenance only", "Idle", "Not reported", "Not reported",
      "Idle",
    ]
    expect tab.texts(css(".side-by-side td:nth-of-type(2)")) == [
      "Hauling Haulco",
      "Hauling Haulco",
      "Repairs Haulco",
      "Drilling Deep Drill Repairs Haulco",
      "Hauling Haulco",
      "",
      "",
    ]

    tab.click("Review Friday")
    tab.click("Visit needed")
    tab.type("Note", "Trucks at an idle pit")
    tab.click("Record review")
    expect tab.texts(css(".verdict")) == [
      "",
      "Production during maintenance Visit needed",
      "",
      "Work at an idle mine Visit needed",
      "Work at a silent mine To review",
      "",
      "",
    ]
    expect tab.is_checked("Review Friday") and not tab.is_checked("Review Tuesday")

    report(c.olga, c.kestrel, "WWMI..I")
    reopened = "Reopened Visit needed Earlier finding: Production during maintenance"
    expect becomes_true(15s, () => tab.texts(css(".verdict"))[1] == reopened)
    expect tab.texts(css(".history strong")) == [
      "Orecorp: version 2",
      "Review of Tue, Thu",
      "Deep Drill: original report",
      "Haulco: original report",
      "Orecorp: original report",
    ]
  })
}

fn ticked_days(tab: BrowserTab) -> List<Weekday> {
  Weekday.all.filter(day => tab.count(css("[name=days][value={day.name}]:checked")) > 0)
}

type Meanwhile = new_finding | reopened | explained | visit_needed | cleared_and_back | all_reviewed

test "a review covers the days that the inspector ticked, whatever comes in meanwhile"
    with test_tabs {
  set_time_limit(2m)
  play(() => {
    (c, (ivan, _)) = (cast.set_up(), invited("ivan", :inspector))
    report(c.hal, c.kestrel, "hhhh...")
    review(ivan, c.kestrel, [:monday], :needs_visit)
    review(ivan, c.kestrel, [:tuesday], :explained)
    tab = c.ines.open_tab("/mines/{c.kestrel}/2027-02-22")
    for label in each([], ["Review Thursday"], ["Review Tuesday"]) { tab.click(label) }
    tab.click("Explained")
    tab.type("Note", "A delivery")
    ticked = ticked_days(tab)

    match each(Meanwhile.all) {
      :new_finding => report(c.dan, c.kestrel, "....d..")
      :reopened => report(c.dan, c.kestrel, "dd.....")
      :explained => review(ivan, c.kestrel, [:wednesday], :explained)
      :visit_needed => review(ivan, c.kestrel, [:tuesday], :needs_visit)
      :cleared_and_back => {
        report(c.olga, c.kestrel, "...W...")
        wait(5s)
        report(c.olga, c.kestrel, "...I...")
      }
      :all_reviewed => review(ivan, c.kestrel, [:wednesday, :thursday], :explained)
    }

    wait(5s)
    tab.click("Record review")
    tab.click("Record review")
    recorded = c.ines.send(Server.reviews.case_file(c.kestrel, last_week)).reviews
    expect recorded.filter(it => it.inspector == "ines").map(it => it.days) == [ticked]
  })
}
