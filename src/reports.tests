import calls { ExportCall }
import tasks
import test_tabs { css, in_row }
import server/scenarios { anonymous, kill, start, wait }
import ../share/entries { Entry }
import ./main { play, play_in_zone }
import ./mines
import ./companies
import ./scenes/accounts { invited, joined }
import ./scenes/cast { last_week, mine_of, this_week }
import ./scenes/steps { days, edit_of, filing, link, remind, report }

with scenarios

test "an amendment keeps the original, even through a restart" {
  play(() => {
    c = cast.set_up()
    (omar, _) = invited("omar", :reporter, c.orecorp)
    report(c.olga, c.kestrel, "WWIII..", note: "")
    report(omar, c.kestrel, "WWMII..", note: "The pump was repaired")
    kill()
    start([])

    saved = c.olga.send(Server.reports.one(c.kestrel, last_week))
    expect saved.entries == days("WWMII..")
    expect saved.versions.map(it => (it.author, it.entries, it.note))
      == [("olga", days("WWIII.."), ""), ("omar", days("WWMII.."), "The pump was repaired")]
  })
}

test "changing a day needs a reason, and filling in a blank doesn't" {
  play(() => {
    c = cast.set_up()
    expect report(c.olga, c.kestrel, ".......") fails e and e.message == "Fill in at least one day."
    report(c.olga, c.kestrel, "WW.....", note: "")
    report(c.olga, c.kestrel, "WWI....", note: "")
    for letters in ["WWW....", "WW....."] {
      expect report(c.olga, c.kestrel, letters, note: " \u{a0}") fails e
        and e.message.starts_with("Say why")
    }

    expect report(c.olga, c.kestrel, "WWI....") fails e
      and e.message.starts_with("No day has changed")
  })
}

test "the order in which work was ticked isn't a change" {
  play(() => {
    c = cast.set_up()
    var ticked = days(".......")
    ticked[0] = Entry { work: [:hauling, :drilling, :hauling] }
    saved = c.hal.send(
      Server.reports.file(c.haulco, c.kestrel, last_week, edit_of(days("......."), ticked), "")
    )
    expect saved[0].work == [:drilling, :hauling]
    expect c.hal.send(
      Server.reports.file(
        c.haulco,
        c.kestrel,
        last_week,
        Edit.of(saved, entries.to_form(ticked)),
        "Again",
      )
    ) fails e and e.message.starts_with("No day has changed")
  })
}

test "a filing has each day once, and in order" {
  play(() => {
    c = cast.set_up()
    call = filing(c.hal, c.kestrel, "h......")
    body = call.body.replace(`"tuesday"`, `"monday"`)
    expect body != call.body
    expect c.hal.send(ExportCall { ..call, body }) fails e and e.kind is :invalid
    _ = c.hal.send(call)
  })
}

test "a day can be reported once it has begun in the server's time zone" {
  // The scene starts just after 22:00 on Monday there.
  play_in_zone("NZDT-13", () => {
    c = cast.set_up()
    report(c.olga, c.kestrel, "I......", week: this_week)
    expect report(c.olga, c.kestrel, "II.....", week: this_week) fails e
      and e.message == "You can't report on Tuesday before it has begun."
    wait(2h)
    report(c.olga, c.kestrel, "II.....", week: this_week)
  })
}

test "only a company's own people file its reports, and only their kind" {
  play(() => {
    c = cast.set_up()
    (rita, _) = invited("rita", :reporter, c.ines.send(Server.companies.add("Rival", :operator)))
    idle_week = filing(c.olga, c.kestrel, "IIIIIII")
    expect anonymous().send(idle_week) fails e and e.kind is :signed_out
    expect joined("mal").send(idle_week) fails e and e.kind is :forbidden
    expect c.ines.send(idle_week) fails e and e.kind is :forbidden
    expect rita.send(idle_week) fails e and e.kind is :not_found
    expect rita.send(Server.reports.one(c.kestrel, last_week)) fails e and e.kind is :not_found
    expect c.hal.send(idle_week) fails e and e.kind is :forbidden
    expect report(c.hal, c.kestrel, "IIIIIII") fails e
      and e.message.starts_with("An operator reports")
    expect report(c.olga, c.kestrel, "hhh....") fails e
      and e.message.starts_with("An operator reports")
  })
}

test "someone who moves to another company loses the first one's reports" {
  play(() => {
    c = cast.set_up()
    report(c.hal, c.kestrel, "hhh....")
    link(c.ines, "hal", c.orecorp)
    expect c.hal.send(Server.reports.one(c.kestrel, last_week)).versions.is_empty()
  })
}

test "a mine's operator can be corrected until it has reported" {
  play(() => {
    c = cast.set_up()
    rival = c.ines.send(Server.companies.add("Rival", :operator))
    report(c.olga, c.kestrel, "W......")
    report(c.hal, c.osprey, "h......")
    _ = c.ines.send(
      Server.mines.update(c.osprey, Edit.of(mine_of(c.orecorp, "Osprey"), mine_of(rival, "Osprey")))
    )
    sale = Edit.of(mine_of(c.orecorp, "Kestrel"), mine_of(rival, "Kestrel"))
    expect c.ines.send(Server.mines.update(c.kestrel, sale)) fails e
      and e.message.starts_with("Its operator has already reported")
  })
}

test "of two colleagues who file at once, one is told of the other's version" {
  play(() => {
    c = cast.set_up()
    colleagues = [copy c.olga, invited("omar", :reporter, c.orecorp).0]
    filings = [filing(c.olga, c.kestrel, "WWWWWII"), filing(c.olga, c.kestrel, "IIIIIII")]
    simulate(only: [], () => {
      replies = tasks.map_index(2, i => colleagues[i].post_call(filings[i]))
      expect replies.count(reply => reply.status() == 200) == 1
      expect replies.count(reply => reply.contains("changed_elsewhere")) == 1
      expect c.olga.send(Server.reports.one(c.kestrel, last_week)).versions.size == 1
    })
  })
}

test "a report takes no more than 100 versions, though its blank days can still be reminded" {
  play(() => {
    c = cast.set_up()
    for number in 1..=100 {
      report(c.olga, c.kestrel, if number % 2 == 0 { "W......" } else { "I......" })
    }

    expect remind(c.ines, c.kestrel, week: last_week) == 1
    for letters in ["M......", "WW....."] {
      expect report(c.olga, c.kestrel, letters) fails e
        and e.message == "This report has 100 versions. Send any more to the inspectorate."
    }
  })
}

// ## Through the page

test "an operator fills in a week, and amends a day with a reason" with test_tabs {
  play(() => {
    c = cast.set_up()
    address = "/reports/2027-02-22/{c.kestrel}"
    tab = c.olga.open_tab(address)
    tab.click("Monday: Working")
    tab.click("Tuesday: Maintenance only")
    tab.click("Fill the blanks as Idle")
    tab.click("Sunday: Not reported")
    tab.click("File report")
    expect c.olga.send(Server.reports.one(c.kestrel, last_week)).entries == days("WMIIII.")

    tab.visit(address)
    tab.click("Wednesday: Working")
    tab.click("File new version")
    expect tab.is_visible("Say why you're changing what was reported.")
    tab.type("Reason for the change", "The night shift was missed")
    tab.click("File new version")

    tab.visit(address)
    expect tab.texts(css(".history strong")) == ["Version 2", "Original report"]
    expect tab.texts(css(".changes li")) == ["Wednesday: Idle → Working"]
    expect tab.texts(css(".history > li:last-child .sr-only")) == [
      "Monday: Working",
      "Tuesday: Maintenance only",
      "Wednesday: Idle",
      "Thursday: Idle",
      "Friday: Idle",
      "Saturday: Idle",
      "Sunday: Nothing reported",
    ]
  })
}

test "a contractor ticks its work, but not on days still to come" with test_tabs {
  play(() => {
    c = cast.set_up()
    tab = c.hal.open_tab("/reports/2027-03-01/{c.osprey}")
    expect tab.is_disabled("Tuesday: Hauling")
    tab.click("Monday: Hauling")
    tab.click("Monday: Drilling")
    tab.click("File report")
    saved = c.hal.send(Server.reports.one(c.osprey, this_week))
    expect saved.entries.map(entry => entry.work.size) == [2, 0, 0, 0, 0, 0, 0]
    expect saved.entries[0].describe() == "Drilling, hauling"
  })
}

test "a report is filed once, whatever the network does" with test_tabs {
  play(() => {
    c = cast.set_up()
    tab = c.olga.open_tab("/reports/2027-02-22/{c.kestrel}")
    tab.click("Fill the blanks as Working")
    tab.set_network(each(:lost_request(1), :lost_reply(1), :repeat(5s)))
    tab.click("File report")
    wait(45s)
    expect c.olga.send(Server.reports.one(c.kestrel, last_week)).versions.size == 1
    expect not tab.is_visible("File report")
  })
}

test "a reporter who opens an inspector's address is turned away" with test_tabs {
  play(() => {
    c = cast.set_up()
    report(c.hal, c.kestrel, "hhh....")
    for address in ["/review", "/weeks", "/visits", "/mines/{c.kestrel}/2027-02-22"] {
      tab = c.olga.open_tab(address)
      expect tab.is_visible("Go to your first screen") and not tab.screen().contains("Haul")
    }
  })
}
