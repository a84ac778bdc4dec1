import calls { Seen }
import server/scenarios { kill, start, wait }
import ../share/entries { Entries }
import ../share/weeks
import ./main { play }
import ./reports
import ./sign_offs
import ./scenes/accounts { invited }
import ./scenes/cast { last_week, this_week }
import ./scenes/steps { days, edit_of, report, sign_off }

test "one person can file 2,000 times in a day and no more, which stops nobody else"
    with scenarios {
  set_time_limit(5m)
  play(() => {
    c = cast.set_up()
    for week in weeks.going_back(last_week, 40) {
      var was: Entries = days(".......")
      for number in 0..50 {
        change = edit_of(was, days(if number % 2 == 0 { "h......" } else { "d......" }))
        was = entries.from_form(
          c.hal.send(Server.reports.file(c.haulco, c.kestrel, week, change, "From the log"))
        )
      }
    }

    kill()
    start([])
    expect report(c.hal, c.osprey, "h......") fails e and e.message.contains("2,000 times")
    expect report(c.hal, c.kestrel, "r......") fails e and e.message.contains("2,000 times")
    expect sign_off(c.hal) fails e and e.message.contains("2,000 times")
    report(invited("hana", :reporter, c.haulco).0, c.osprey, "h......")
    report(c.olga, c.kestrel, "I......")

    wait(24h)
    report(c.hal, c.kestrel, "h......", week: this_week)
  })
}

test "a sign-off counts as one of a person's 2,000 filings in a day" with scenarios {
  set_time_limit(5m)
  play(() => {
    c = cast.set_up()
    nothing_filed = Seen.of(c.hal.send(Server.sign_offs.one(last_week)).filed)
    for week in weeks.going_back(last_week, 1_000) {
      c.hal.send(Server.sign_offs.sign(week, nothing_filed))
      change = edit_of(days("......."), days("h......"))
      _ = c.hal.send(Server.reports.file(c.haulco, c.kestrel, week, change, "From the log"))
    }

    expect report(c.hal, c.osprey, "h......") fails e and e.message.contains("2,000 times")
  })
}
