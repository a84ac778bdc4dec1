// Reminding through the page.
import test_tabs { BrowserTab, css }
import server/scenarios { checkpoint, move_clock, stored_rows, wait }
import ./main { play }
import ./reminders
import ./scenes/cast { Cast, after_new_year, late_mines, new_year, on_thursday, this_week }
import ./scenes/readings { asked_since, history, whole_week }
import ./scenes/steps { add_mine, remind, report, review, set_contractor_dates }

with scenarios, test_tabs

fn button_for(mine: Str) -> Text { "Remind {mine} of Dec 28 – Jan 3, 2027" }

// Returns what a mine's row offers and says about reminders.
fn reminding(tab: BrowserTab, mine_id: Str) -> Text {
  tab.texts(css("tr:has([href='/mines/{mine_id}/{new_year}']) .reminding")).join("")
}

// Returns that for its row on the Review screen, and for the one on the Weeks screen.
fn rows(c: Cast, mine_id: Str) -> (Text, Text) {
  tab = c.ines.open_tab("/review")
  to_review = reminding(tab, mine_id)
  tab.visit("/weeks/{new_year}")
  on_board = reminding(tab, mine_id)
  tab.close()
  (to_review, on_board)
}

test "a reminder from the Review screen shows on both rows, and changes no list or total" {
  play(() => {
    (c, _) = late_mines()
    report(c.olga, c.kestrel, "WWW..WW", week: new_year)
    report(c.hal, c.kestrel, "...hh..", week: new_year)
    (tab, board) = (c.ines.open_tab("/review"), c.ines.open_tab("/weeks/{new_year}"))
    (download, since) = (c.ines.get("/findings.csv").body, checkpoint())
    expect tab.texts(css(".totals dd")) == ["0", "2", "0", "0"]
    expect board.texts(css(".stats dd")) == ["0 of 3", "0", "0", "2", "0 of 0"]

    tab.click(button_for("Kestrel"))
    expect tab.is_visible("The reminder is going to 2 people.") and tab.address() == "/review"
    expect asked_since(since) == ["olga: 31 1", "omar: 31 1"]
    for screen in [tab, board] {
      expect reminding(screen, c.kestrel) == "Remind Reminded Jan 6, 2027"
    }

    expect reminding(board, c.osprey) == "Remind"
    expect tab.texts(css(".summary")) == ["Work at a silent mine 2 days"]
    expect tab.texts(css(".totals dd")) == ["0", "2", "0", "0"]
    expect board.texts(css(".stats dd")) == ["0 of 3", "0", "0", "2", "0 of 0"]
    expect download.contains("Kestrel") and c.ines.get("/findings.csv").body == download
    expect history(c, c.kestrel)[0] == "Reminder for Thu, Fri ines, Jan 6, 2027"
  })
}

test "the Weeks screen reminds a mine that nobody has filed on, and gives the latest date" {
  play(() => {
    (c, more) = late_mines()
    (tab, since) = (c.ines.open_tab("/weeks/{new_year}"), checkpoint())
    tab.click(button_for("Osprey"))
    expect asked_since(since) == ["olga: {whole_week}", "omar: {whole_week}"]
    tab.click(button_for("Osprey"))
    expect tab.is_visible("Osprey has already been reminded of that week today.")
    tab.click(button_for("Heron"))
    expect tab.is_visible("The reminder is going to 1 person.")

    report(c.olga, c.osprey, "WWWWW..", week: new_year)
    move_clock(24h)
    _ = remind(more.ivan, c.osprey)
    expect rows(c, c.osprey) == ("", "Remind Reminded Jan 7, 2027")
    expect history(c, c.osprey) == [
      "Reminder for Sat, Sun ivan, Jan 7, 2027",
      "Orecorp: original report olga (olga@example.com), Jan 6, 2027",
      "Reminder for Mon, Tue, Wed, Thu, Fri, Sat, Sun ines, Jan 6, 2027",
    ]
    expect history(c, c.kestrel).is_empty()

    report(c.olga, c.osprey, "WWWWWWW", week: new_year)
    expect rows(c, c.osprey) == ("", "Reminded Jan 7, 2027")
  })
}

test "a reminder is only offered on rows that list a silent day, or are overdue" {
  play(() => {
    (c, more) = late_mines()
    report(c.olga, c.kestrel, "I......", week: new_year)
    report(c.olga, c.osprey, "IIIIIII", week: new_year)
    for mine_id in [c.kestrel, c.osprey] { report(c.hal, mine_id, "hh.....", week: new_year) }
    expect rows(c, c.kestrel) == ("Remind", "Remind") and rows(c, c.osprey) == ("", "")
    review(c.ines, c.kestrel, [:tuesday], :explained, week: new_year)
    expect rows(c, c.kestrel) == ("", "Remind")

    unopened = add_mine(c, more.gold, "Wren", first_day: "2027-01-04")
    report(c.hal, unopened, "h......", week: new_year)
    expect rows(c, unopened) == ("Remind", "")
    for address in ["/review?shelf=reviewed", "/weeks/{after_new_year}", "/mines/{c.kestrel}"] {
      expect c.ines.open_tab(address).count(css(".reminding")) == 0
    }
  })
}

test "a row offers no reminder until its week has ended" {
  play(() => {
    c = on_thursday()
    report(c.hal, c.kestrel, "h......", week: this_week)
    tab = c.ines.open_tab("/review")
    expect tab.texts(css(".summary")) == ["Work at a silent mine 1 day"]
    expect tab.count(css(".reminding")) == 0
    expect remind(c.ines, c.kestrel, week: this_week) fails e and e.kind is :invalid

    move_clock(96h)
    since = checkpoint()
    tab.reload()
    tab.click("Remind Kestrel of Mar 1 – Mar 7, 2027")
    expect asked_since(since) == ["olga: 1 2 3 4 5 6 7"]
  })
}

test "on any day, both screens offer a reminder just when the server would take it" {
  play(() => {
    c = cast.set_up()
    report(c.hal, c.kestrel, "h......", week: this_week)
    move_clock(24h * each(0..=7))
    offered = ["/review", "/weeks/2027-03-01"].map(
      address => c.ines.open_tab(address).is_visible("Remind Kestrel of Mar 1 – Mar 7, 2027")
    )
    is_taken = c.ines.post_call(Server.reminders.send(c.kestrel, this_week)).status() == 200
    expect offered == [is_taken, is_taken]
  })
}

test "a reminder from a screen that's out of date is refused" {
  play(() => {
    (c, _) = late_mines()
    (tab, since) = (c.ines.open_tab("/weeks/{new_year}"), checkpoint())
    tab.set_network(:late_request(5s))
    tab.click(button_for("Osprey"))
    report(c.olga, c.osprey, "WWWWWWW", week: new_year)
    tab.set_network(:ok)
    wait(10s)
    expect tab.is_visible("There's nothing left to ask Osprey for in that week.")
    expect asked_since(since).is_empty() and stored_rows("reminders").is_empty()
    expect history(c, c.osprey) == ["Orecorp: original report olga (olga@example.com), Jan 6, 2027"]
  })
}

test "a reminder whose reply is lost is still answered, and sends one mail each" {
  play(() => {
    (c, _) = late_mines()
    (tab, since) = (c.ines.open_tab("/weeks/{new_year}"), checkpoint())
    tab.set_network(:lost_reply(1))
    tab.click(button_for("Osprey"))
    expect scenarios.becomes_true(30s, () => tab.is_visible("The reminder is going to 2 people."))
    expect asked_since(since) == ["olga: {whole_week}", "omar: {whole_week}"]
  })
}

test "on a phone, the Weeks screen has a row's report, its button and its days in view" {
  test_tabs.browser_only()
  set_time_limit(3m)
  play(() => {
    (c, _) = late_mines()
    set_contractor_dates(c, c.haulco)
    report(c.hal, c.kestrel, "h......", week: new_year)
    _ = remind(c.ines, c.kestrel)
    tab = c.ines.open_tab("/weeks/{new_year}")
    for width in [320, 390, 667, 844, 932] {
      tab.resize(width, 800)
      boxes = tab.bounding_boxes(css("tbody :is(.status, .waiting, .reminding > *, .both-sides)"))
      expect boxes.size == 29 and not tab.overflows_horizontally(css(".board"))
      expect boxes.all(
        box => box.x >= 0.0 and box.width >= 30.0 and box.x + box.width <= F64(width)
      )
    }
  })
}
