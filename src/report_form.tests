// The form in which a week is filled in, when it's used by keyboard or is interrupted.
import calls { Edit }
import test_tabs { BrowserTab, css }
import server/scenarios { move_clock, stored_rows, wait }
import ../share/weeks { Weekday }
import ./main { play }
import ./reports
import ./scenes/accounts { sign_in_by_form, signed_in }
import ./scenes/cast { last_week, on_thursday, this_week, week_before }
import ./scenes/interruptions { Interruption, interrupt }
import ./scenes/steps { days, link, report, set_mine_dates }

with scenarios, test_tabs

// Returns the row that's chosen in each day's column, counting from the top.
fn chosen_rows(tab: BrowserTab) -> List<Int> {
  rows = ["Working", "Maintenance only", "Idle", "Not reported"]
  Weekday.all.flat_map(day => [0, 1, 2, 3].filter(i => tab.is_checked("{day.long}: {rows[i]}")))
}

test "the arrow keys reach every choice for a day, and change no other day" {
  set_time_limit(2m)
  play(() => {
    c = cast.set_up()
    tab = c.olga.open_tab("/reports/2027-02-22/{c.kestrel}")
    var expected = List.filled(7, 3)
    for day in Weekday.all {
      tab.focus("{day.long}: Not reported")

      // Each day goes all the way round in both directions, and is left on a row of its own.
      for step in [1, 1, 1, 1, -1, -1, -1, -1] + List.filled(Int(day), 1) {
        tab.press(if step > 0 { "arrowdown" } else { "arrowup" })
        expected[Int(day)] = (expected[Int(day)] + step).floor_mod(4)
        expect chosen_rows(tab) == expected
      }
    }

    tab.click("File report")
    expect c.olga.send(Server.reports.one(c.kestrel, last_week)).entries == days(".WMI.WM")
  })
}

// ## A reporter who is moved to another company

test "a report that's on its way when its filer moves to another company is filed for neither" {
  play(() => {
    c = cast.set_up()
    tab = c.hal.open_tab("/reports/2027-02-22/{c.kestrel}")
    tab.click("Monday: Hauling")
    tab.set_network(:late_request(10s))
    tab.click("File report")
    link(c.ines, "hal", c.deep_drill)
    wait(45s)
    expect stored_rows("reports").is_empty()
    expect tab.screen().contains("You now report for another company")
  })
}

test "a form carries no filed or unfiled day to another company, whatever interrupted it" {
  set_time_limit(3m)
  play(() => {
    c = cast.set_up()
    if each(false, true) { report(c.hal, c.kestrel, ".hh....") }
    first = c.hal.open_tab("/reports/2027-02-22/{c.kestrel}")
    first.click("Monday: Hauling")
    tab = interrupt(
      c.hal,
      "hal",
      first,
      each(Interruption.all),
      () => link(c.ines, "hal", c.deep_drill),
    )
    expect not Weekday.all.any(day => tab.is_checked("{day.long}: Hauling"))
    expect unsaved_notices(tab).is_empty()

    tab.click("Sunday: Drilling")
    tab.click("File report")
    expect c.dan.send(Server.reports.one(c.kestrel, last_week)).entries == days("......d")
  })
}

// ## Unfinished work

test "what's filed after any interruption is what was entered before it" {
  set_time_limit(5m)
  play(() => {
    c = on_thursday()
    set_mine_dates(c, c.osprey, first_day: "2027-02-17", last_day: "2027-02-24")
    (name, mine_id, week, presses, entered) = each(
      ("olga", copy c.kestrel, last_week, "Monday: Working/Tuesday: Idle", "WI....."),
      (
        "olga",
        copy c.kestrel,
        last_week,
        "Monday: Working/Fill the blanks as Idle/Sunday: Not reported",
        "WIIIII.",
      ),
      (
        "hal",
        copy c.kestrel,
        last_week,
        "Monday: Hauling/Tuesday: Drilling/Friday: Repairs/Tuesday: Drilling",
        "h...r..",
      ),

      // These weeks have days that can't be filled in.
      ("hal", copy c.kestrel, this_week, "Monday: Hauling/Thursday: Repairs", "h..r..."),
      ("olga", copy c.kestrel, this_week, "Fill the blanks as Idle", "IIII..."),
      ("olga", copy c.osprey, week_before, "Fill the blanks as Idle", "..IIIII"),
      ("olga", copy c.osprey, last_week, "Fill the blanks as Idle", "III...."),
    )
    reporter = if name == "hal" { copy c.hal } else { copy c.olga }
    first = reporter.open_tab("/reports/{week}/{mine_id}")
    for label in presses.split('/') { first.click(label) }

    tab = interrupt(reporter, name, first, each(Interruption.all), () => {})
    expect not tab.screen().contains("couldn't be put back")
    tab.click("File report")
    expect signed_in(name).send(Server.reports.one(mine_id, week)).entries == days(entered)
  })
}

test "signing out erases unfiled days" {
  play(() => {
    c = cast.set_up()
    address = "/reports/2027-02-22/{c.kestrel}"
    tab = c.hal.open_tab(address)
    tab.click("Monday: Hauling")
    tab.click("Sign out")
    sign_in_by_form(tab, "hal", "a-password")
    tab.visit(address)
    expect not tab.is_checked("Monday: Hauling")
  })
}

// Returns what the form says about anything that was entered and not filed.
fn unsaved_notices(tab: BrowserTab) -> List<Text> {
  tab.screen()
    .lines()
    .filter(line => ["You typed", "You had typed", "put back"].any(words => line.contains(words)))
    .map(line => Text(line))
}

test "unfiled days outlast several interruptions in a row, until they're cancelled" {
  play(() => {
    c = on_thursday()
    address = "/reports/2027-03-01/{c.kestrel}"
    var tab = c.olga.open_tab(address)
    tab.click("Monday: Working")
    tab.click("Tuesday: Idle")
    for how in ["reload", "back", "close"] {
      match how {
        "reload" => tab.reload()
        "back" => {
          tab.click("All your reports")
          tab.back()
        }
        else => {
          tab.close()
          tab = c.olga.open_tab(address)
        }
      }

      expect chosen_rows(tab) == [0, 2, 3, 3, 3, 3, 3] and not tab.screen().contains("put back")
    }

    tab.click("Cancel")
    tab.visit(address)
    expect chosen_rows(tab) == List.filled(7, 3) and unsaved_notices(tab).is_empty()
  })
}

test "an entry from before a filing doesn't come back, and take back the filed days" {
  play(() => {
    c = on_thursday()
    report(c.olga, c.kestrel, "IIII...", week: this_week)
    address = "/reports/2027-03-01/{c.kestrel}"
    tab = c.hal.open_tab(address)
    tab.click("Monday: Hauling")
    tab.reload()
    expect tab.is_checked("Monday: Hauling")
    tab.click("Tuesday: Hauling")
    tab.click("Wednesday: Hauling")
    tab.click("File report")

    move_clock(96h)
    tab.visit(address)
    expect Weekday.all.filter(day => tab.is_checked("{day.long}: Hauling"))
      == [:monday, :tuesday, :wednesday]
    expect unsaved_notices(tab).is_empty()
    tab.click("Friday: Hauling")
    tab.click("File new version")
    expect c.hal.send(Server.reports.one(c.kestrel, this_week)).entries == days("hhh.h..")
    expect c.ines.open_tab("/review").texts(css(".totals dd")) == ["3", "1", "0", "0"]
  })
}

// A form can have drafts besides the one that it shows.
type LeftAside = in_an_open_tab | in_a_closed_tab | by_a_reload | by_the_mines_dates

type Ending = cancel | file | file_and_leave | file_and_close | file_and_come_back_elsewhere

test "once they file or cancel, nothing that they entered before comes back as unsaved" {
  set_time_limit(3m)
  play(() => {
    c = on_thursday()
    address = "/reports/2027-03-01/{c.kestrel}"
    first = c.olga.open_tab("/reports")
    first.visit(address)
    first.click("Wednesday: Working")
    var tab = copy first
    match each(LeftAside.all) {
      :in_an_open_tab => tab = c.olga.open_tab(address)
      :in_a_closed_tab => {
        tab = c.olga.open_tab(address)
        tab.click("Monday: Working")
        first.close()
      }
      :by_a_reload => tab.reload()
      :by_the_mines_dates => {
        tab.click("All your reports")
        set_mine_dates(c, c.kestrel, last_day: "2027-03-02")
        tab.visit(address)
      }
    }

    tab.click("Monday: Idle")
    ending = each(Ending.all)
    if ending is not :cancel | :file { tab.set_network(:late_reply(1s)) }
    tab.click(if ending is :cancel { "Cancel" } else { "File report" })
    if ending is :file_and_leave { tab.visit("/reports") }
    if ending is :file_and_close | :file_and_come_back_elsewhere {
      tab.close()
      tab = c.olga.open_tab(if ending is :file_and_close { address } else { "/reports" })
    }

    wait(20s)
    filed = c.olga.send(Server.reports.one(c.kestrel, this_week)).entries
    expect filed[0].is_blank() == (ending is :cancel)
    if ending is not :file_and_close { tab.visit(address) }
    expect unsaved_notices(tab).is_empty()
    expect chosen_rows(tab) == filed.map(entry => entry.status.map(it => Int(it)) else 3)
  })
}

test "filing or cancelling one report leaves the unfiled days of other mines and weeks" {
  play(() => {
    c = cast.set_up()
    others = ["/reports/{last_week}/{c.osprey}", "/reports/{week_before}/{c.kestrel}"]
    (address, tab) = ("/reports/{last_week}/{c.kestrel}", c.hal.open_tab("/reports"))
    for form_address in others[..] + [copy address] {
      tab.visit(form_address)
      tab.click("Monday: Hauling")
    }

    button = each("File report", "Cancel")
    tab.click(button)
    for other in others {
      tab.visit(other)
      expect tab.is_checked("Monday: Hauling")
    }

    tab.visit(address)
    expect tab.is_checked("Monday: Hauling") == (button == "File report")
  })
}

test "a filing that's refused erases no other tab's unfiled days" {
  play(() => {
    c = on_thursday()
    address = "/reports/2027-02-22/{c.kestrel}"
    first = c.olga.open_tab(address)
    first.click("Wednesday: Working")
    second = c.olga.open_tab(address)
    second.click("File report")
    expect second.is_visible("Fill in at least one day.")
    wait(5s)
    expect first.is_checked("Wednesday: Working")
  })
}
