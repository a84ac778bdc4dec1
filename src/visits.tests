import random
import test_tabs { css }
import server/scenarios { wait }
import ../share/findings { Outcome }
import ./main { play }
import ./scenes/cast { week_before }
import ./scenes/readings { downloaded }
import ./scenes/steps { report, review }

with scenarios, test_tabs

test "a mine waits for its visit, oldest first, until an inspector says otherwise" {
  play(() => {
    c = cast.set_up()
    expect c.ines.open_tab("/visits").is_visible("No visits are needed.")
    report(c.hal, c.osprey, "hhhh...")
    report(c.dan, c.osprey, "..d....")
    report(c.dan, c.kestrel, "d......", week: week_before)
    review(c.ines, c.osprey, [:monday, :tuesday, :wednesday], :needs_visit, remarks: "Trucks")
    wait(1m)
    review(c.ines, c.kestrel, [:monday], :needs_visit, week: week_before, remarks: "A rig")
    review(c.ines, c.osprey, [:tuesday], :explained)
    review(c.ines, c.osprey, [:wednesday], :needs_visit, remarks: "Ask about the drilling")
    report(c.dan, c.kestrel, ".......", week: week_before)

    tab = c.ines.open_tab("/visits")
    expect tab.texts(css(".visit h2")) == ["Osprey", "Kestrel"]
    expect tab.texts(css(".request")) == [
      "Mon of Feb 22 – Feb 28, 2027 Trucks Asked for by ines on Mar 1, 2027. On site: Haulco.",
      "Wed of Feb 22 – Feb 28, 2027 Ask about the drilling Asked for by ines on Mar 1, 2027. On site: Deep Drill, Haulco.",
      "Mon of Feb 15 – Feb 21, 2027 Amended since A rig Asked for by ines on Mar 1, 2027.",
    ]

    tab.click(css(".visit:has([href*='{c.osprey}']) li:first-child .button"))
    expect tab.is_checked("Review Monday") and not tab.is_checked("Review Thursday")
    tab.click("Visited")
    tab.type("Note", "The pit was being worked")
    tab.click("Record review")
    tab.click("Back to the list")
    expect tab.texts(css(".visit h2")) == ["Kestrel"]
  })
}

test "a mine doesn't lose its place by amending a day that needs a visit" {
  play(() => {
    c = cast.set_up()
    for mine_id in [c.kestrel, c.osprey] {
      report(c.hal, mine_id, "h......")
      review(c.ines, mine_id, [:monday], :needs_visit)
      wait(24h)
    }

    report(c.olga, c.kestrel, "I......")
    review(c.ines, c.kestrel, [:monday], :needs_visit, remarks: "Still needed")
    expect c.ines.open_tab("/visits").texts(css(".visit hgroup")) == [
      "Kestrel Orecorp · North Range · Waiting since Mar 1, 2027",
      "Osprey Orecorp · North Range · Waiting since Mar 2, 2027",
    ]
  })
}

test "a request omits work that was taken back, and recording it ticks that week's others" {
  play(() => {
    c = cast.set_up()
    report(c.olga, c.kestrel, "II.....")
    report(c.hal, c.kestrel, "hh.....")
    report(c.dan, c.kestrel, "d......")
    for day in [Weekday.monday, :tuesday] {
      review(c.ines, c.kestrel, [day], :needs_visit, remarks: "Trucks")
      wait(1m)
    }

    report(c.dan, c.kestrel, ".......")
    tab = c.ines.open_tab("/visits")
    expect tab.texts(css(".request")) == [
      "Mon of Feb 22 – Feb 28, 2027 Amended since Trucks Asked for by ines on Mar 1, 2027. On site: Haulco.",
      "Tue of Feb 22 – Feb 28, 2027 Trucks Asked for by ines on Mar 1, 2027. On site: Haulco.",
    ]
    expect downloaded(c)[0].work == "Deep Drill: taken back / Haulco: Hauling"

    tab.click(css(".visit li:first-child .button"))
    expect tab.is_checked("Review Monday") and tab.is_checked("Review Tuesday")
    tab.click("Visited")
    tab.type("Note", "The pit was being worked")
    tab.click("Record review")
    tab.click("Back to the list")
    expect tab.is_visible("No visits are needed.")
  })
}

// Which of the two mines, which of its first two days, and what was decided.
type Decision = (Bool, Bool, Outcome)

// Returns the place in `log` of the mine's oldest call for a visit that nothing has answered.
fn waiting_since(log: [Decision], is_kestrel: Bool) -> Int? {
  for at, (mine, day, _) in log {
    is_open = log[at..].all(later => later.0 != mine or later.1 != day or later.2 is :needs_visit)
    if mine == is_kestrel and is_open { return at }
  }

  none
}

test "mines are listed by how long they've needed a visit, whatever was decided in between" {
  set_time_limit(2m)
  var dice = random.new(each(1, 2, 3))
  play(() => {
    c = cast.set_up()
    for mine_id in [c.kestrel, c.osprey] { report(c.hal, mine_id, "hh.....") }

    var log = List<Decision>()
    for _ in 0..40 {
      (is_kestrel, is_monday) = (dice.below(2) == 0, dice.below(2) == 0)
      outcome = [Outcome.needs_visit, :needs_visit, :explained, :visited][dice.below(4)]
      day: Weekday = if is_monday { :monday } else { :tuesday }
      review(c.ines, if is_kestrel { c.kestrel } else { c.osprey }, [day], outcome)
      log.push((is_kestrel, is_monday, outcome))
      wait(1s)

      expected = [true, false].filter_map(mine => waiting_since(log, mine).map(at => (at, mine)))
      listed = c.ines.send(Server.visits.list()).map(visit => visit.mine.id == c.kestrel)
      expect listed == expected.sorted().map(it => it.1)
    }
  })
}
