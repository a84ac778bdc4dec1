import test_tabs { css }
import server/scenarios { TestClient, anonymous, becomes_true, checkpoint, stored_rows }
import ./account
import ./main { play }
import ./people
import ./reset
import ./scenes/accounts { id_of, invited, joined, listed_person, mailed_code, signed_in }
import ./scenes/cast
import ./scenes/steps { filing, link, linking, report, reviewing }

test "an admin invites an inspector, demotes them, and disables them" with scenarios, test_tabs {
  play(() => {
    (office, since) = (signed_in("admin").open_tab("/account"), checkpoint())
    office.click("People")
    office.click("Invite someone")
    office.type("Their name", "ann")
    office.type("Their email", "ann@example.com")
    office.type("Their role", "inspector")
    office.click("Send invitation")
    anonymous().send(Server.reset.set_password(mailed_code("ann", since), "a-password"))

    ann = signed_in("ann")
    expect ann.send(Server.people.list()).size == 2
    office.click("Manage ann@example.com")
    office.click("Make reporter")
    expect ann.send(Server.people.list()) fails e and e.kind is :forbidden
    office.click("Manage ann@example.com")
    office.click("Disable")
    expect ann.send(Server.people.list()) fails e and e.kind is :signed_out
  })
}

test "an inspector can't give a role, or change their equals or an admin" with scenarios {
  play(() => {
    ((ann, _), _) = (invited("ann", :inspector), invited("bo", :inspector))
    inviting = Server.people.invite("cy", "cy@example.com", :inspector)
    expect ann.send(inviting) fails e and e.kind is :forbidden
    for person in ann.send(Server.people.list()) {
      expect ann.send(Server.people.set_disabled(person.id, true)) fails e and e.kind is :forbidden
    }
  })
}

test "an admin can disable another, even the first, but not themselves" with scenarios {
  play(() => {
    ((ann, ann_id), first) = (invited("ann", :admin), signed_in("admin"))
    ann.send(Server.people.set_disabled(id_of(ann, "admin"), true))
    expect first.send(Server.people.list()) fails e and e.kind is :signed_out
    expect ann.send(Server.people.set_disabled(ann_id, true)) fails e and e.kind is :forbidden
  })
}

test "a newcomer waits until an inspector links them to a company" with scenarios, test_tabs {
  play(() => {
    (ines, _) = invited("ines", :inspector)
    _ = ines.send(Server.companies.add("Haulco", :contractor))
    newcomer = joined("hal").open_tab("/")
    expect newcomer.is_visible("Your account isn't linked to a company yet")

    office = ines.open_tab("/people")
    office.click("Link hal@example.com to a company")
    office.type("Reports for", "Haulco")
    office.click("Save")
    expect office.has_text(css("tbody tr", showing: "hal@example.com"), "Haulco")
    expect becomes_true(15s, () => newcomer.has_text(css(".who"), "Haulco"))
  })
}

test "nobody is both an inspector and a company's reporter" with scenarios {
  play(() => {
    admin = signed_in("admin")
    haulco = admin.send(Server.companies.add("Haulco", :contractor))
    refusal = "An inspector can't report for a company."
    expect admin.send(Server.people.invite("cy", "cy@example.com", :inspector, haulco)) fails e
      and e.message == refusal

    (_, hal_id) = invited("hal", :reporter, haulco)
    admin.send(Server.people.set_role(hal_id, :inspector))
    expect signed_in("hal").send(Server.account.me()).company is none
    expect link(admin, "hal", haulco) fails e and e.message == refusal
  })
}

// ## People who have lost their access
// Each call is one that they were allowed to make, and it works once they're allowed again.

test "a disabled reporter can't file or amend, until they're enabled again" with scenarios {
  play(() => {
    c = cast.set_up()
    (name, reporter, original, amended) =
      each(("olga", copy c.olga, "I......", "W......"), ("hal", copy c.hal, "h......", "r......"))
    report(reporter, c.kestrel, original)
    filings = [filing(reporter, c.kestrel, amended), filing(reporter, c.osprey, original)]
    c.ines.send(Server.people.set_disabled(id_of(c.ines, name), true))

    saved = stored_rows("reports")
    for call in filings { expect reporter.send(call) fails e and e.kind is :signed_out }

    expect anonymous().send(Server.account.sign_in("{name}@example.com", "a-password")) fails e
      and e.kind is :forbidden
    expect saved.size == 1 and stored_rows("reports") == saved

    c.ines.send(Server.people.set_disabled(id_of(c.ines, name), false))
    expect reporter.send(filings[0]) fails e and e.kind is :signed_out
    for call in filings { _ = signed_in(name).send(call) }
    expect stored_rows("reports").size == 2
  })
}

test "an inspector who is disabled or demoted can't review or link" with scenarios {
  play(() => {
    (c, admin) = (cast.set_up(), signed_in("admin"))
    ines_id = id_of(admin, "ines")
    report(c.hal, c.kestrel, "h......")
    review = reviewing(c.ines, c.kestrel, [:monday], :explained)
    move = linking(admin, "hal", c.orecorp)

    (removal, refusal, restoration) = each(
      (
        Server.people.set_disabled(ines_id, true),
        calls.CallErrorKind.signed_out,
        Server.people.set_disabled(ines_id, false),
      ),
      (
        Server.people.set_role(ines_id, :reporter),
        calls.CallErrorKind.forbidden,
        Server.people.set_role(ines_id, :inspector),
      ),
    )
    admin.send(removal)
    expect c.ines.send(review) fails e and e.kind == refusal
    expect c.ines.send(move) fails e and e.kind == refusal
    expect stored_rows("reviews").is_empty() and listed_person(admin, "hal").company_id == c.haulco

    admin.send(restoration)
    signed_in("ines").send(review)
    _ = signed_in("ines").send(move)
    expect stored_rows("reviews").size == 1 and listed_person(admin, "hal").company_id == c.orecorp
  })
}

type Departure = disabled | unlinked | moved | made_inspector_then_moved

test "someone who has left a company can't get its report by repeating a call" with scenarios {
  play(() => {
    (c, admin) = (cast.set_up(), signed_in("admin"))
    hal_id = id_of(admin, "hal")
    (same_call, call) =
      (c.hal.with_header("idempotency-key", "k1"), filing(c.hal, c.kestrel, "h......"))
    expect same_call.post_call(call).contains("hauling")
    expect same_call.post_call(call).contains("hauling")

    match each(Departure.all) {
      :disabled => admin.send(Server.people.set_disabled(hal_id, true))
      :unlinked => link(admin, "hal", none)
      :moved => link(admin, "hal", c.orecorp)
      :made_inspector_then_moved => {
        admin.send(Server.people.set_role(hal_id, :inspector))
        admin.send(Server.people.set_role(hal_id, :reporter))
        link(admin, "hal", c.orecorp)
      }
    }

    repeated = same_call.post_call(call)
    expect repeated.status() != 200 and not repeated.contains("hauling")
  })
}
