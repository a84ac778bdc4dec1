import server/scenarios { TestClient, kill, move_clock, start, wait }
import ./main { play, play_in_zone }
import ./scenes/accounts { invited }
import ./scenes/cast { after_new_year, christmas, in_january, new_year }
import ./scenes/readings { standing }
import ./scenes/steps { add_mine, days, report, set_contractor_dates, sign_off, signing }

with scenarios

test "a week is signed off once, with its work or with none" {
  play(() => {
    c = in_january()
    (hana, _) = invited("hana", :reporter, c.haulco)
    report(c.hal, c.osprey, "h......", week: new_year)
    expect standing(c.hal) == :overdue

    late = signing(hana)
    sign_off(c.hal)
    sign_off(c.dan)
    kill()
    start([])
    expect (standing(hana), standing(c.dan)) == (:signed_off, :no_work)
    expect hana.send(each(late, signing(hana))) fails e
      and e.message == "This week has already been signed off."
  })
}

test "only a contractor signs off, and its dates don't stop it" {
  play(() => {
    c = in_january()
    for outsider in [copy c.olga, copy c.ines] {
      expect outsider.send(signing(c.hal)) fails e and e.kind is :forbidden
      expect outsider.send(Server.sign_offs.one(new_year)) fails e and e.kind is :forbidden
    }

    set_contractor_dates(c, c.haulco, first_day: each("", "2027-01-04"))
    expect standing(c.hal) == :not_asked
    sign_off(c.hal)
    expect standing(c.hal) == :no_work
  })
}

test "a week can be signed off once it has ended in the server's time zone" {
  play_in_zone("AWST-8", () => {
    c = in_january()
    wait(24h * 4 + 6h + 50m)  // It's ten to midnight on Sunday there.
    expect standing(c.hal, week: after_new_year) == :not_due
    expect sign_off(c.hal, week: after_new_year) fails e
      and e.message == "You can't sign off a week before it has ended."

    wait(10m)
    expect standing(c.hal, week: after_new_year) == :overdue
    sign_off(c.hal, week: after_new_year)
  })
}

test "any new version ends a sign-off and needs a reason, even if it's changed back" {
  play(() => {
    c = in_january()
    report(c.hal, c.kestrel, "p......", week: new_year, note: "")
    sign_off(c.hal)

    // Neither another week's filing nor another company's does.
    report(c.hal, c.kestrel, "p......", week: christmas, note: "")
    report(c.dan, c.kestrel, "d......", week: new_year, note: "")
    (mine_id, was, now) = each(
      (copy c.kestrel, "p......", "pp....."),
      (copy c.kestrel, "p......", "......."),
      (copy c.osprey, ".......", "h......"),
    )
    expect report(c.hal, mine_id, now, week: new_year, note: " ") fails e and e.field == "note"
    expect standing(c.hal) == :signed_off

    report(c.hal, mine_id, now, week: new_year)
    report(c.hal, mine_id, was, week: new_year)
    expect standing(c.hal) == :changed
    expect report(c.hal, c.osprey, "......h", week: new_year, note: "") fails e
      and e.field == "note"
    sign_off(c.hal)
    expect standing(c.hal) == :signed_off
  })
}

test "a sign-off is refused if the company has filed since, even if that was taken back" {
  play(() => {
    c = in_january()
    late = signing(c.hal)
    report(c.hal, c.osprey, "h......", week: new_year)
    report(c.hal, c.osprey, ".......", week: new_year)
    expect c.hal.send(late) fails e and e.message.starts_with("Your company has filed")

    // Nothing else stops it, not even a mine that's new to the register.
    fresh = signing(c.hal)
    report(c.hal, c.osprey, "h......", week: christmas)
    report(c.dan, c.osprey, "d......", week: new_year)
    _ = add_mine(c, c.orecorp, "Avocet")
    c.hal.send(fresh)
    expect standing(c.hal) == :no_work
  })
}

test "each sign-off keeps the work that it covered" {
  play(() => {
    c = in_january()
    sign_off(c.hal)
    report(c.hal, c.osprey, "h......", week: new_year)
    report(c.hal, c.kestrel, ".r.....", week: new_year)
    sign_off(c.hal)
    report(c.hal, c.kestrel, ".......", week: new_year)
    sign_off(c.hal)
    report(c.hal, c.osprey, "b......", week: new_year)

    recorded = c.hal.send(Server.sign_offs.one(new_year)).sign_offs
    expect recorded.map(it => it.work.map(work => (work.mine, work.entries))) == [
      [],
      [("Kestrel", days(".r.....")), ("Osprey", days("h......"))],
      [("Osprey", days("h......"))],
    ]
  })
}

test "a sign-off is saved once, even if the server or its disk fails" {
  play(() => {
    c = in_january()
    (same_call, call) = (c.hal.with_header("idempotency-key", "k1"), signing(c.hal))
    _ = simulate(() => same_call.post_call(call))
    same_call.send(call)
    expect c.hal.send(Server.sign_offs.one(new_year)).sign_offs.size == 1
    expect standing(c.hal) == :no_work
  })
}
