import calls { Edit }
import server/scenarios {
  Checkpoint, OutgoingCall, TestClient, checkpoint, kill, move_clock, start, stored_rows, wait,
}
import ../share/weeks { Weekday }
import ./main { play, play_in_zone }
import ./people
import ./scenes/accounts { id_of, invited, signed_in }
import ./scenes/cast { after_new_year, christmas, late_mines, new_year }
import ./scenes/readings { asked_since, mail_since, whole_week }
import ./scenes/steps { add_mine, link, remind, report, review, reviewing, set_mine_dates }

with scenarios

// Returns why a reminder is refused, having checked that nothing was saved or sent.
fn refusal(sender: TestClient, mine_id: Str, week: Week = new_year) -> Text {
  wait(10s)
  (since, saved) = (checkpoint(), stored_rows("reminders"))
  _ = remind(sender, mine_id, week: week) catch e {
    expect mail_since(since).is_empty() and stored_rows("reminders") == saved
    return e.message
  }

  panic("it was sent")
}

test "each of the operator's people gets a mail with the mine, the week, the days and a link" {
  play(() => {
    (c, _) = late_mines()
    report(c.olga, c.kestrel, "WWW..WW", week: new_year)
    report(c.hal, c.kestrel, "...hh..", week: new_year)
    since = checkpoint()
    expect remind(c.ines, c.kestrel) == 2
    expect asked_since(since) == ["olga: 31 1", "omar: 31 1"]
    for mail in mail_since(since) {
      expect mail.header("subject")
        == "Reminder: report on Kestrel for the week of 28 December 2026"
      expect mail.body.lines() == [
        "The inspectorate is waiting for your report on Kestrel for:",
        "",
        "Thursday 31 December 2026",
        "Friday 1 January 2027",
        "",
        "Report here: https://app.example/reports/2026-12-28/{c.kestrel}",
      ]
    }
  })
}

test "a mine's week is reminded once a day, of the days that are still unreported" {
  play(() => {
    (c, more) = late_mines()
    first = checkpoint()
    expect remind(c.ines, c.osprey) == 2
    expect asked_since(first) == ["olga: {whole_week}", "omar: {whole_week}"]
    expect not mail_since(first).any(mail => mail.contains("Kestrel"))

    expect refusal(more.ivan, c.osprey) == "Osprey has already been reminded of that week today."
    kill()
    start([])
    expect refusal(more.ivan, c.osprey) == "Osprey has already been reminded of that week today."

    second = checkpoint()
    expect remind(more.ivan, c.osprey, week: christmas) == 2 and remind(more.ivan, c.kestrel) == 2
    expect mail_since(second).size == 4

    report(c.olga, c.osprey, "WWWWW..", week: new_year)
    move_clock(24h)
    third = checkpoint()
    expect remind(more.ivan, c.osprey) == 2
    expect asked_since(third) == ["olga: 2 3", "omar: 2 3"]
  })
}

test "a day begins, and a week ends, in the server's time zone" {
  // It's 17:00 on Wednesday there, and 09:00 in UTC.
  play_in_zone("AWST-8", () => {
    (c, _) = late_mines()
    _ = remind(c.ines, c.osprey)
    move_clock(6h + 50m)
    expect refusal(c.ines, c.osprey).contains("already been reminded")
    move_clock(20m)
    expect remind(c.ines, c.osprey) == 2
    move_clock(9h)
    expect refusal(c.ines, c.osprey).contains("already been reminded")

    move_clock(86h + 40m)
    expect refusal(c.ines, c.osprey, week: after_new_year).contains("isn't due yet")
    move_clock(20m)
    expect remind(c.ines, c.osprey, week: after_new_year) == 2
  })
}

test "only days within the mine's dates are asked for" {
  play(() => {
    (c, more) = late_mines()
    set_mine_dates(c, more.heron, last_day: "2026-12-30")
    report(signed_in("gus"), more.heron, "W......", week: new_year)
    set_mine_dates(c, c.osprey, first_day: "2027-01-03")
    since = checkpoint()
    expect remind(c.ines, more.heron) == 1 and remind(c.ines, c.osprey) == 2
    expect asked_since(since) == ["gus: 29 30", "olga: 3", "omar: 3"]

    // Work before its first day makes it silent, but it couldn't report that day.
    report(c.hal, c.osprey, "h......", week: christmas)
    expect refusal(c.ines, c.osprey, week: christmas)
      == "There's nothing left to ask Osprey for in that week."
  })
}

test "nobody who is disabled, only invited or with another company is mailed" {
  play(() => {
    (c, more) = late_mines()
    c.ines.send(Server.people.set_disabled(id_of(c.ines, "omar"), true))
    c.ines.send(Server.people.invite("Oona", "oona@example.com", :reporter, c.orecorp))
    _ = invited("otto", :reporter, c.orecorp)
    link(c.ines, "otto", more.gold)
    wait(10s)
    since = checkpoint()
    expect remind(c.ines, c.osprey) == 1
    expect asked_since(since) == ["olga: {whole_week}"]

    c.ines.send(Server.people.set_disabled(id_of(c.ines, "olga"), true))
    expect refusal(c.ines, c.kestrel)
      == "Orecorp has nobody to mail. Invite or enable one of its people."
    c.ines.send(Server.people.set_disabled(id_of(c.ines, "olga"), false))
    expect remind(c.ines, c.kestrel) == 1
  })
}

test "only an inspector or an admin sends a reminder, to a mine in the register" {
  play(() => {
    (c, _) = late_mines()
    for reporter in [copy c.olga, copy c.hal] {
      expect remind(reporter, c.osprey) fails e and e.kind is :forbidden
    }

    expect refusal(c.ines, "nowhere") == "There's no such mine."
    expect stored_rows("reminders").is_empty() and remind(signed_in("admin"), c.osprey) == 2
  })
}

test "a reminder is refused on a site that isn't set up to send mail" {
  play(() => {
    (c, _) = late_mines()
    start([each("SMTP=", "MAIL_FROM=", "SITE_URL=")])
    expect refusal(c.ines, c.osprey) == "This site can't send email yet."
  })
}

test "a mine is reminded whatever is in its name" {
  play(() => {
    (c, more) = late_mines()
    mine_id = add_mine(c, more.gold, each("Wren\r\nBcc: hal@example.com\t\u{7f}", "鉱".repeat(100)))
    since = checkpoint()
    expect remind(c.ines, mine_id) == 1
    expect asked_since(since) == ["gus: {whole_week}"]
  })
}

test "a reminder reopens no day, and doesn't stop a review that was begun before it" {
  play(() => {
    (c, more) = late_mines()
    report(c.hal, c.kestrel, "hh.....", week: new_year)
    review(c.ines, c.kestrel, [:monday], :explained, week: new_year)
    begun = reviewing(c.ines, c.kestrel, [:tuesday], :explained, week: new_year)
    tables = ["reports", "cases", "reviews"]
    saved = tables.map(name => stored_rows(name))
    _ = remind(more.ivan, c.kestrel)
    expect tables.map(name => stored_rows(name)) == saved
    c.ines.send(begun)
  })
}
