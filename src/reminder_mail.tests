import calls { Edit }
import test_tabs { open_tab }
import server/scenarios {
  checkpoint, kill, listen_at, power_loss, set_disk_fault, set_peer, start, wait, write,
}
import ../share/register { MineDetails }
import ./main { play }
import ./mines
import ./people
import ./board
import ./scenes/accounts { id_of, sign_in_by_form, signed_in }
import ./scenes/cast { after_new_year, late_mines, new_year }
import ./scenes/readings { asked_since, history, mail_since, whole_week }
import ./scenes/steps { link, remind, report }

with scenarios, test_tabs

test "a mail's link leads to the week's form, by way of signing in" {
  play(() => {
    (c, _) = late_mines()
    since = checkpoint()
    _ = remind(c.ines, c.kestrel)
    address = mail_since(since)[0].body.cut_text("https://app.example").1 else panic("no link")
    tab = open_tab(address.trim())
    sign_in_by_form(tab, "olga", "a-password")
    expect tab.title() == "Kestrel, Dec 28 – Jan 3, 2027" and tab.is_visible("File report")
  })
}

test "the mail goes once the relay is back, after a restart and however long that takes" {
  set_time_limit(2m)
  play(() => {
    (c, _) = late_mines()
    set_peer("smtp", :down)
    since = checkpoint()
    expect remind(c.ines, c.osprey) == 2
    if each(true, false) { kill() } else { power_loss() }
    start([])
    wait(each(1m, 120h))
    expect asked_since(since).is_empty()

    set_peer("smtp", :ok)
    wait(30m)
    expect asked_since(since) == ["olga: {whole_week}", "omar: {whole_week}"]
    expect history(c, c.osprey).size == 1
  })
}

type Departure = disabled | unlinked | moved | made_inspector | mine_moved

test "a mail that's waiting doesn't go to someone who no longer reports for the mine" {
  set_time_limit(2m)
  play(() => {
    (c, more) = late_mines()
    (admin, omar_id) = (signed_in("admin"), id_of(c.ines, "omar"))
    set_peer("smtp", :down)
    since = checkpoint()
    expect remind(c.ines, c.osprey) == 2
    wait(1s)

    departure = each(Departure.all)
    match departure {
      :disabled => admin.send(Server.people.set_disabled(omar_id, true))
      :unlinked => link(admin, "omar", none)
      :moved => link(admin, "omar", c.haulco)
      :made_inspector => admin.send(Server.people.set_role(omar_id, :inspector))
      :mine_moved => {
        was = admin.send(Server.board.one_mine(c.osprey, none)).mine.details
        sale = Edit.of(was, MineDetails { ..was, operator_id: more.gold })
        _ = admin.send(Server.mines.update(c.osprey, sale))
      }
    }

    set_peer("smtp", :ok)
    wait(30m)
    expect asked_since(since) == if departure is :mine_moved { [] } else { ["olga: {whole_week}"] }
  })
}

// The fake relay takes a mail at once, so this plays a slow one by hand.
test "a mail doesn't go to someone who leaves while the relay is taking it" {
  play(() => {
    (c, more) = late_mines()
    listen_at("relay", 2525)
    start(["SMTP=127.0.0.1:2525"])
    _ = remind(c.ines, more.heron)
    wait(1s)
    for line in ["220 relay", "250 relay", "250 ok", "250 ok"] {
      _ = write("relay", "{line}\r\n", 1s)
    }

    has_left = each(true, false)
    if has_left {
      c.ines.send(Server.people.set_disabled(id_of(c.ines, "gus"), true))
    }

    rest = scenarios.write_bytes("relay", "354 go on\r\n", 1s).bytes()
    expect rest.ends_with("\r\n.\r\n") == not has_left
  })
}

test "a mail that's sent again after a crash has the same id, so a mailbox can hide the copy" {
  play(() => {
    (c, more) = late_mines()
    since = checkpoint()
    set_disk_fault(:slow(1s))
    _ = remind(c.ines, more.heron)
    wait(500ms)
    set_disk_fault(:ok)
    power_loss()
    start([])
    ids = mail_since(since).map(mail => mail.header("message-id"))
    expect ids.size == 2 and ids[0] == ids[1] and not ids[0].is_empty()
  })
}

test "an operator can't tell from its mail whether contractors worked, or when" {
  play(() => {
    (c, _) = late_mines()
    report(c.olga, c.kestrel, "WW...I.", week: new_year)
    since = checkpoint()
    _ = remind(c.ines, c.kestrel)
    expect asked_since(since) == ["olga: 30 31 1 3", "omar: 30 31 1 3"]

    report(c.hal, c.kestrel, "...h.h.", week: new_year)
    scenarios.move_clock(24h)
    c.ines.open_tab("/review").click("Remind Kestrel of Dec 28 – Jan 3, 2027")
    sent = mail_since(since).map(mail => (mail.header("subject"), mail.body))
    expect sent.size == 4 and sent.all(mail => mail == sent[0])
  })
}

test "a mine isn't reminded of a week that hasn't ended, which would give away a contractor's work" {
  play(() => {
    (c, _) = late_mines()
    report(c.hal, c.kestrel, "h......", week: after_new_year)
    since = checkpoint()
    expect remind(c.ines, c.kestrel, week: after_new_year) fails e
      and e.message.starts_with("That week's report isn't due yet.")
    expect mail_since(since).is_empty()
  })
}
