import calls { Edit, Seen }
import test_tabs
import server/access_test { Customer }
import server/scenarios { TestClient, anonymous, becomes_true, wait }
import server/two_worlds
import ./main { play }
import ./mines
import ./people
import ./companies { EnteredDates }
import ./reminders
import ./reports
import ./reviews
import ./sign_offs { Filed }
import ./check_in
import ./contractors
import ./scenes/accounts { invited, joined, signed_in }
import ./scenes/cast { Cast, date, last_week, mine_of }
import ./scenes/steps {
  days, edit_of, filing, link, report, review, reviewing, set_contractor_dates,
  setting_contractor_dates, sign_off, signing,
}

// This fails if a user can see or change what's another's, or use what's only for staff. It finds
// each export by itself. What the app is meant to share is listed here.
test "each route keeps users apart" with scenarios {
  set_time_limit(5m)
  access_test.run(play, set_up_users, [
    :untested("/_calls/sign_offs/*"),  // They're only for contractors, so the next test has them.
    :shared("/_calls/account/join"),
    :shared("/_calls/reset/*"),
  ])
}

// List what a lower role may use after `except`, so that a route that's added later is refused too.
const only_for_inspectors = """
  /_calls/* /findings.csv except /_calls/account/* /_calls/reset/* /_calls/sign_out /_calls/live
  /_calls/session /_calls/reports/* /_calls/check_in/* /_calls/sign_offs/*
  """

const only_for_admins = """
  /_calls/people/* except /_calls/people/list /_calls/people/invite /_calls/people/withdraw
  /_calls/people/set_disabled /_calls/people/link
  """

// This is called for each of two operators, on one server. If the test can't make an export work,
// it prints a line to add here, and a release waits for that.
fn set_up_users(name: Str) -> Customer {
  (user, signed_out, admin) = (joined(name), joined("old-{name}"), signed_in("admin"))
  expect signed_out.post("/_calls/sign_out", "").status() == 204
  company_id = admin.send(Server.companies.add("{name} Mining", :operator))
  contractor_id = admin.send(Server.companies.add("{name} Haulage", :contractor))
  mine_id = admin.send(Server.mines.add(mine_of(company_id, "{name} Pit")))
  give_dates(admin, contractor_id)
  (hauler, _) = invited("hauler-{name}", :reporter, contractor_id)
  (clerk, _) = invited("clerk-{name}", :inspector)
  _ = invited("deputy-{name}", :admin)
  (inspector_who_left, inspector_id) = invited("left-{name}", :inspector)
  (reporter_who_left, reporter_id) = invited("gone-{name}", :reporter, company_id)

  // Each of these only works once, so it comes after everyone who should try it first.
  report(hauler, mine_id, "hhhh...")
  link(admin, name, company_id)
  report(user, mine_id, "WWMII..", note: "{name}'s note")
  review(admin, mine_id, [:thursday], :needs_visit)

  Customer {
    people: [user],
    staff: [copy admin, copy clerk],  // They may see every user's data.
    staff_only: [only_for_inspectors],
    refused: [
      (signed_out, "/_calls/account/me"),
      (clerk, only_for_admins),
      (hauler, only_for_inspectors),
    ],
    leavers: [
      (inspector_who_left, admin.new_call(Server.people.set_disabled(inspector_id, true))),
      (reporter_who_left, admin.new_call(Server.people.set_disabled(reporter_id, true))),
    ],
  }
}

// Contractors all report on the same mines, so they can't be tested as an operator's people.
test "two contractors at one mine are kept apart" with scenarios {
  set_time_limit(5m)
  access_test.run(play_with_a_mine, set_up_contractor, [
    :untested("/_calls/people/*"),  // The test above has these.
    :shared("/_calls/account/join"),
    :shared("/_calls/reset/*"),
  ])
}

fn play_with_a_mine(scene: fn()) {
  play(() => {
    admin = signed_in("admin")
    operator_id = admin.send(Server.companies.add("Orecorp", :operator))
    _ = admin.send(Server.mines.add(mine_of(operator_id, "Kestrel")))
    scene()
  })
}

fn set_up_contractor(name: Str) -> Customer {
  admin = signed_in("admin")
  mine_id = copy admin.send(Server.mines.list())[0].id
  company_id = admin.send(Server.companies.add("{name} Haulage", :contractor))
  give_dates(admin, company_id)
  (hauler, _) = invited(name, :reporter, company_id)
  report(hauler, mine_id, "hhhh...", note: "{name}'s note")
  sign_off(hauler, week: last_week)
  Customer { people: [hauler], staff: [admin], staff_only: [only_for_inspectors] }
}

fn give_dates(admin: TestClient, contractor_id: Str) {
  blank = EnteredDates { first_day: none, last_day: none }
  dates = EnteredDates { first_day: date("2027-02-01"), last_day: date("2027-12-31") }
  _ = admin.send(Server.companies.set_dates(contractor_id, Edit.of(blank, dates)))
}

// ## Secrets
// Each of these plays a scene twice, with a secret and without it, and fails if any route then
// sends an outsider something different.

test "neither an operator nor a rival can tell that a contractor has reported" with scenarios {
  set_time_limit(5m)
  two_worlds.run(play, worlds => {
    c = cast.set_up()
    report(c.olga, c.kestrel, "IIIII..")
    _ = worlds.secretly(owner: c.hal, outsiders: [c.olga, c.dan, anonymous()], () => {
      c.hal.post_call(filing(c.hal, c.kestrel, "hhhhhh."))
    })

    file_and_amend(c)
  })
}

test "a contractor can't tell that a mine has reported" with scenarios {
  set_time_limit(5m)
  two_worlds.run(play, worlds => {
    c = cast.set_up()
    report(c.hal, c.kestrel, "hhh....")
    _ = worlds.secretly(owner: c.olga, outsiders: [c.hal, c.dan], () => {
      c.olga.post_call(filing(c.olga, c.kestrel, "IIMWWII"))
    })

    report(c.hal, c.kestrel, ".hhh...")
    report(c.dan, c.kestrel, "d......")
  })
}

test "no company can tell that its day has been reviewed, even by amending it" with scenarios {
  set_time_limit(5m)
  two_worlds.run(play, worlds => {
    c = cast.set_up()
    report(c.olga, c.kestrel, "IIIII..")
    report(c.hal, c.kestrel, "hhhhhh.")
    _ = worlds.secretly(owner: c.ines, outsiders: [c.olga, c.hal, c.dan], () => {
      c.ines.post_call(reviewing(c.ines, c.kestrel, [:monday, :saturday], :needs_visit))
    })

    pry(c, [c.olga, c.hal, c.dan])
    file_and_amend(c)
    report(c.hal, c.kestrel, ".hhhhh.")
  })
}

test "an operator can't tell that another has reported, or what was found" with scenarios {
  set_time_limit(5m)
  two_worlds.run(play, worlds => {
    c = cast.set_up()
    (rita, merlin) = add_rival(c)
    report(c.hal, c.kestrel, "hhh....")
    report(c.hal, merlin, "hhh....")
    _ = worlds.secretly(owner: c.olga, outsiders: [rita, c.hal], () => {
      c.olga.post_call(filing(c.olga, c.kestrel, "IIMWWII"))
    })

    pry(c, [rita, c.hal])
    report(rita, merlin, "IIIIIII")
    report(rita, merlin, "WIIIIII")

    // Reporters see a mine's id, so that mustn't count what was saved before it.
    _ = c.ines.send(Server.mines.add(mine_of(c.orecorp, "Harrier")))
  })
}

test "nobody else can tell that a mine has amended a day that was reviewed" with scenarios {
  set_time_limit(5m)
  two_worlds.run(play, worlds => {
    c = cast.set_up()
    (rita, _) = add_rival(c)
    report(c.olga, c.kestrel, "IIIII..")
    report(c.hal, c.kestrel, "hhhhhh.")
    review(c.ines, c.kestrel, [:monday], :needs_visit)
    _ = worlds.secretly(owner: c.olga, outsiders: [c.hal, c.dan, rita], () => {
      c.olga.post_call(filing(c.olga, c.kestrel, "WWIII..", note: "The night shift worked"))
    })

    pry(c, [c.hal, c.dan, rita])
    report(c.hal, c.kestrel, "..hhhh.")
    report(c.dan, c.kestrel, "dd.....")
  })
}

test "nobody else can tell which of two amendments a contractor made" with scenarios {
  set_time_limit(5m)
  two_worlds.run(play, worlds => {
    c = cast.set_up()
    report(c.olga, c.kestrel, "IIIII..")
    report(c.hal, c.kestrel, "hhhhhh.")
    review(c.ines, c.kestrel, [:monday], :explained)
    _ = worlds.secretly_either(
      owner: c.hal,
      outsiders: [c.olga, c.dan],
      () => c.hal.post_call(filing(c.hal, c.kestrel, ".......", note: "The wrong mine")),
      () => c.hal.post_call(filing(c.hal, c.kestrel, "hhhhhhb", note: "We blasted on Sunday")),
    )

    pry(c, [c.olga, c.dan])
    file_and_amend(c)
  })
}

test "no company can tell that a day was once contradicted" with scenarios {
  set_time_limit(5m)
  two_worlds.run(play, worlds => {
    c = cast.set_up()
    report(c.olga, c.kestrel, "III....")
    _ = worlds.secretly(owner: c.hal, outsiders: [c.olga, c.dan], () => {
      c.hal.post_call(filing(c.hal, c.kestrel, "hhh...."))
    })

    report(c.olga, c.kestrel, ".MW....")
    report(c.dan, c.kestrel, "ddd....")
    pry(c, [c.olga, c.dan])
  })
}

test "neither an operator nor a rival can tell that a contractor has signed off" with scenarios {
  set_time_limit(5m)
  two_worlds.run(play, worlds => {
    c = cast.set_up()
    for company_id in [c.haulco, c.deep_drill] {
      set_contractor_dates(c, company_id, first_day: "2027-02-15")
    }

    report(c.olga, c.kestrel, "IIIII..")
    report(c.hal, c.kestrel, "h......")
    _ = worlds.secretly(owner: c.hal, outsiders: [c.olga, c.dan], () => {
      c.hal.post_call(signing(c.hal, week: last_week))
    })

    pry_at_sign_offs(c)
    report(c.hal, c.kestrel, "hh.....")
    pry_at_sign_offs(c)
    report(c.olga, c.kestrel, "IIIIIII", note: "")
    report(c.dan, c.kestrel, "d......", note: "")
    sign_off(c.dan, week: last_week)
  })
}

test "neither an operator nor a rival can tell what's due from a contractor" with scenarios {
  set_time_limit(5m)
  two_worlds.run(play, worlds => {
    c = cast.set_up()
    report(c.olga, c.kestrel, "IIIII..")
    report(c.hal, c.kestrel, "h......")
    _ = worlds.secretly(owner: c.ines, outsiders: [c.olga, c.dan], () => {
      c.ines.post_call(setting_contractor_dates(c, c.haulco, first_day: "2027-02-15"))
    })

    pry_at_sign_offs(c)
    file_and_amend(c)
    sign_off(c.dan, week: last_week)
  })
}

test "neither a contractor nor a rival can tell that a mine was reminded" with scenarios {
  set_time_limit(5m)
  two_worlds.run(play, worlds => {
    c = cast.set_up()
    (rita, _) = add_rival(c)
    report(c.hal, c.kestrel, "h......")
    _ = worlds.secretly(owner: c.ines, outsiders: [c.hal, rita], () => {
      c.ines.post_call(Server.reminders.send(c.kestrel, last_week))
    })

    for outsider in [copy c.hal, copy rita] {
      _ = outsider.post_call(Server.reminders.send(c.kestrel, last_week))
    }

    pry(c, [c.hal, rita])
  })
}

// Olga and Dan ask about Haulco's week, and try to sign it off.
fn pry_at_sign_offs(c: Cast) {
  seen = Seen.of(Filed { company_id: c.haulco, versions: [(c.kestrel, 1)] })
  for outsider in [copy c.olga, copy c.dan] {
    _ = outsider.post_call(Server.check_in.overview(none))
    _ = outsider.post_call(Server.sign_offs.one(last_week))
    _ = outsider.post_call(Server.sign_offs.sign(last_week, seen))
    _ = outsider.post_call(Server.contractors.one(c.haulco, none))
    _ = outsider.post_call(Server.contractors.one_week(last_week))
  }

  pry(c, [c.olga, c.dan])
}

test "an open screen is sent nothing when another company is asked, or signs off"
    with scenarios, test_tabs {
  play(() => {
    c = cast.set_up()
    tab = match each("operator", "first screen", "sign-off") {
      "operator" => c.olga.open_tab("/reports")
      "first screen" => c.hal.open_tab("/reports")
      else => c.hal.open_tab("/sign-off/2027-02-22")
    }

    wait(3s)
    received = tab.received_text()
    set_contractor_dates(c, c.deep_drill)
    sign_off(c.dan, week: last_week)
    report(c.dan, c.kestrel, "d......")
    wait(5s)
    expect tab.received_text() == received
  })
}

test "an open screen is sent nothing when others file, amend or review" with scenarios, test_tabs {
  play(() => {
    c = cast.set_up()
    (outsider, other, original, amended) = each(
      (copy c.olga, copy c.hal, "hh.....", "d......"),
      (copy c.hal, copy c.olga, "II.....", "W......"),
    )
    report(c.dan, c.kestrel, "d......")
    tab = outsider.open_tab(each("/reports", "/reports/2027-02-22/{c.kestrel}"))
    wait(3s)
    received = tab.received_text()

    report(other, c.kestrel, original)
    review(c.ines, c.kestrel, [:monday], :needs_visit)
    report(other, c.kestrel, amended)
    wait(5s)
    expect tab.received_text() == received

    // It was listening all along.
    _ = c.ines.send(
      Server.mines.update(
        c.kestrel,
        Edit.of(mine_of(c.orecorp, "Kestrel"), mine_of(c.orecorp, "Falcon")),
      )
    )
    expect becomes_true(5s, () => tab.received_text().contains("Falcon"))
  })
}

// Returns a reporter for a second operator, and the id of its mine.
fn add_rival(c: Cast) -> (TestClient, Text) {
  rival = c.ines.send(Server.companies.add("Rival", :operator))
  (invited("rita", :reporter, rival).0, c.ines.send(Server.mines.add(mine_of(rival, "Merlin"))))
}

// Each asks for the very week and mine that the secret is about, which the test might not guess.
// What matters is that they get the same reply in both worlds.
fn pry(c: Cast, outsiders: [TestClient]) {
  blank = days(".......")
  for outsider in outsiders {
    _ = outsider.post_call(Server.reports.one(c.kestrel, last_week))
    for company_id in [c.orecorp, c.haulco, c.deep_drill] {
      _ = outsider.post_call(
        Server.reports.file(company_id, c.kestrel, last_week, edit_of(blank, blank), "")
      )
    }

    _ = outsider.post_call(Server.reviews.case_file(c.kestrel, last_week))
    _ = outsider.post_call(reviewing(c.ines, c.kestrel, [:monday], :explained))
  }
}

// The test can't make up a report that would be accepted, so the outsiders send these.
fn file_and_amend(c: Cast) {
  expect report(c.olga, c.kestrel, "WIIII..", note: "") fails _
  report(c.olga, c.kestrel, "WIIIIII")
  report(c.dan, c.kestrel, "dd.....")
}

test "only inspectors can tell what someone's email address is" with scenarios {
  set_time_limit(5m)
  two_worlds.run(play, worlds => {
    (admin, (bo, _), c) = (signed_in("admin"), invited("bo"), cast.set_up())
    _ = worlds.secretly_either(
      owner: admin,
      outsiders: [bo, c.hal, anonymous()],
      () => admin.post_call(Server.people.invite("Ann", "ann@example.com", :reporter)),
      () => admin.post_call(Server.people.invite("Ann", "amy@example.com", :reporter)),
    )

    pry(c, [bo, c.hal, anonymous()])
  })
}
