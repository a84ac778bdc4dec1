// Colleagues who fill in one report at the same time, or one person on two devices.
import test_tabs { BrowserTab, css, in_row }
import server/scenarios { TestClient, wait }
import ../share/entries { Entries, Entry, Work }
import ../share/weeks { Weekday }
import ./main { play }
import ./reports
import ./scenes/accounts { invited }
import ./scenes/cast { Cast, last_week, on_thursday }
import ./scenes/interruptions { Interruption, interrupt }
import ./scenes/steps { days, filing_entries, report }

with scenarios, test_tabs

fn versions(reporter: TestClient, c: Cast) -> List<Entries> {
  reporter.send(Server.reports.one(c.kestrel, last_week)).versions.map(it => it.entries)
}

fn file(tab: BrowserTab) { tab.click(css("main form .primary")) }

fn is_filed(tab: BrowserTab) -> Bool { tab.address() == "/reports" }

test "colleagues who fill in different days both keep theirs" {
  play(() => {
    c = on_thursday()
    (reporter, company_id, choice, letter) =
      each((copy c.hal, copy c.haulco, "Hauling", "h"), (copy c.olga, copy c.orecorp, "Idle", "I"))
    (colleague, _) = invited("hana", :reporter, company_id)
    (theirs, both) = (days("xx.....".replace("x", letter)), days("xx..x..".replace("x", letter)))
    address = "/reports/2027-02-22/{c.kestrel}"
    var tab = reporter.open_tab(address)
    tab.click("Friday: {choice}")

    when = each("open", "closed", "on its way")
    if when == "closed" { tab.close() }
    if when == "on its way" {
      tab.set_network(:late_request(1s))
      file(tab)
    }

    report(colleague, c.kestrel, "xx.....".replace("x", letter), note: "")
    if when == "closed" { tab = reporter.open_tab(address) }
    wait(5s)
    expect ["Monday", "Tuesday", "Friday"].all(day => tab.is_checked("{day}: {choice}"))

    if when != "on its way" { file(tab) }
    if not is_filed(tab) { file(tab) }
    expect versions(reporter, c) == [theirs, both]
  })
}

test "if both changed a day, the later one is told what it has, and chooses" {
  play(() => {
    c = on_thursday()
    tab = c.hal.open_tab("/reports/2027-02-22/{c.kestrel}")
    tab.click("Monday: Drilling")
    tab.click("Friday: Drilling")
    report(invited("hana", :reporter, c.haulco).0, c.kestrel, "hh.....")
    wait(5s)
    for _ in 0..2 {
      file(tab)
      expect versions(c.hal, c) == [days("hh.....")]
      expect tab.has_text(css("main form"), "Monday now has: Hauling")
    }

    if each(true, false) {
      tab.click("Keep mine")
      file(tab)
      expect tab.is_visible("Say why you're changing what was reported.")
      tab.type("Reason for the change", "It was the drill rig")
      file(tab)
      expect versions(c.hal, c) == [days("hh....."), days("dh..d..")]
    } else {
      tab.click("Use theirs")
      file(tab)
      expect versions(c.hal, c) == [days("hh....."), days("hh..d..")]
    }
  })
}

test "filling the blanks overwrites no day of a colleague's until the reporter has chosen" {
  play(() => {
    c = cast.set_up()
    tab = c.olga.open_tab("/reports/2027-02-22/{c.kestrel}")
    tab.click("Fill the blanks as Idle")
    report(invited("omar", :reporter, c.orecorp).0, c.kestrel, "WW.....")
    wait(5s)
    tab.click("File new version")
    expect tab.has_text(css("form"), "This changed while you were editing.")
    expect versions(c.olga, c) == [days("WW.....")]

    for day in ["Monday", "Tuesday"] { tab.click(in_row("{day} now has: Working", "Keep mine")) }

    tab.type("Reason for the change", "Omar had the wrong week")
    tab.click("File new version")
    expect versions(c.olga, c) == [days("WW....."), days("IIIIIII")]
  })
}

test "a day that a colleague changes again has to be chosen again, even after a reload" {
  play(() => {
    c = cast.set_up()
    (hana, _) = invited("hana", :reporter, c.haulco)
    tab = c.hal.open_tab("/reports/2027-02-22/{c.kestrel}")
    tab.click("Monday: Drilling")
    report(hana, c.kestrel, "h......")
    wait(5s)
    file(tab)
    tab.click("Keep mine")

    report(hana, c.kestrel, "b.r....")
    wait(5s)
    for is_reloaded in [false, true] {
      if is_reloaded { tab.reload() }
      tab.type("Reason for the change", "It was the drill rig")
      file(tab)
      expect tab.is_visible("Monday now has: Blasting") and versions(c.hal, c).size == 2
    }

    tab.click("Keep mine")
    file(tab)
    expect versions(c.hal, c) == [days("h......"), days("b.r...."), days("d.r....")]
  })
}

test "one person's two devices each keep their days" {
  play(() => {
    c = on_thursday()
    address = "/reports/2027-02-22/{c.kestrel}"
    (laptop, phone) = (c.olga.open_tab(address), c.olga.open_tab(address, browser: "phone"))
    laptop.click("Friday: Idle")
    phone.click("Monday: Working")
    file(phone)
    wait(5s)
    file(laptop)
    expect laptop.is_visible("Monday now has: Working") and laptop.count("Keep mine") == 0
    file(laptop)
    expect versions(c.olga, c) == [days("W......"), days("W...I..")]
  })
}

// ## Any days at all

// A day has one of four entries, whichever kind of company reports it.
table Pick | status: Str        | drills: Bool | hauls: Bool {
  blank    | "Not reported"     | false        | false
  first    | "Working"          | true         | false
  second   | "Maintenance only" | false        | true
  third    | "Idle"             | true         | true
}

fn Pick.entry(self, is_operator: Bool) -> Entry {
  if is_operator { return copy days(".WMI...")[Int(self)] }
  Entry {
    work: Work.all.filter(kind => (kind is :drilling and @drills) or (kind is :hauling and @hauls)),
  }
}

// The boxes are ticked from the bottom up, which isn't the order in which work is saved.
fn enter(tab: BrowserTab, day: Weekday, pick: Pick, is_operator: Bool) {
  if is_operator { return tab.click("{day.long}: {pick.status}") }
  for (kind, is_done) in [("Hauling", pick.hauls), ("Drilling", pick.drills)] {
    if tab.is_checked("{day.long}: {kind}") != is_done { tab.click("{day.long}: {kind}") }
  }
}

fn shows(tab: BrowserTab, day: Weekday, pick: Pick, is_operator: Bool) -> Bool {
  if is_operator { return tab.is_checked("{day.long}: {pick.status}") }
  tab.is_checked("{day.long}: Hauling") == pick.hauls
    and tab.is_checked("{day.long}: Drilling") == pick.drills
}

// The form opens on `was`. They enter `tried` and then `mine`, while someone else files `theirs`.
data DayStory { was: Pick, tried: Pick, mine: Pick, theirs: Pick, keeps_mine: Bool = true }

fn DayStory.on_the_form(self) -> Pick {
  if @mine == @was { @theirs } else { @mine }
}

fn DayStory.is_clash(self) -> Bool { @mine != @was and @theirs != @was and @mine != @theirs }

fn DayStory.at_the_end(self) -> Pick {
  if @is_clash() and not @keeps_mine { @theirs } else { @on_the_form() }
}

fn play_stories(stories: [DayStory], is_operator: Bool, how: Interruption) {
  c = on_thursday()
  (reporter, name, company_id) = if is_operator {
    (copy c.olga, "olga", copy c.orecorp)
  } else {
    (copy c.hal, "hal", copy c.haulco)
  }

  (colleague, _) = invited("hana", :reporter, company_id)
  was: Entries = stories.map(it => it.was.entry(is_operator))
  theirs: Entries = stories.map(it => it.theirs.entry(is_operator))
  expected: Entries = stories.map(it => it.at_the_end().entry(is_operator))
  if was != days(".......") {
    _ = colleague.send(filing_entries(colleague, c.kestrel, was))
  }

  first = reporter.open_tab("/reports/2027-02-22/{c.kestrel}")
  for i, day in Weekday.all {
    for pick in [stories[i].tried, stories[i].mine] { enter(first, day, pick, is_operator) }
  }

  tab = interrupt(reporter, name, first, how, () => {
    if theirs != was {
      _ = colleague.send(filing_entries(colleague, c.kestrel, theirs))
    }
  })

  for i, day in Weekday.all {
    expect shows(tab, day, stories[i].on_the_form(), is_operator)
  }

  // They're asked about each clash, and no other day.
  clashes = stories.count(it => it.is_clash())
  if clashes > 0 {
    file(tab)
    expect tab.count("Keep mine") == clashes and not is_filed(tab)
    for i, day in Weekday.all {
      if not stories[i].is_clash() { continue }
      choice = if stories[i].keeps_mine { "Keep mine" } else { "Use theirs" }
      tab.click(in_row("{day.long} now has: {theirs[i].describe()}", choice))
      wait(1s)
    }
  }

  needs_reason = stories.any(it => it.theirs is not :blank and it.at_the_end() != it.theirs)
  expect tab.is_visible("Reason for the change") == needs_reason
  if needs_reason { tab.type("Reason for the change", "From the log") }
  file(tab)
  if not is_filed(tab) and clashes == 0 { file(tab) }
  expect is_filed(tab) == (expected != theirs)
  expect colleague.send(Server.reports.one(c.kestrel, last_week)).entries == expected
}

test "a filing changes only the days that its filer changed" (
  stories: [DayStory; 7],
  is_operator: Bool,
  how: Interruption,
) {
  set_time_limit(3m)
  play(() => play_stories(stories, is_operator, how))
}

test "however two people meet on a day, and after any interruption, a filing keeps the right one" {
  set_time_limit(5m)
  stories = [
    // Only the colleague changes it, or only the filer does.
    DayStory { was: :blank, tried: :blank, mine: :blank, theirs: :first },
    DayStory { was: :first, tried: :first, mine: :second, theirs: :first },

    // The filer changes it back, or they agree.
    DayStory { was: :third, tried: :blank, mine: :third, theirs: :blank },
    DayStory { was: :blank, tried: :blank, mine: :third, theirs: :third },

    // They clash.
    DayStory { was: :first, tried: :first, mine: :second, theirs: :blank },
    DayStory { was: :first, tried: :first, mine: :blank, theirs: :second },
    DayStory { was: :blank, tried: :blank, mine: :first, theirs: :third, keeps_mine: false },
  ]
  play(() => play_stories(stories, each(false, true), each(Interruption.all)))
}
