import test_tabs { css }
import server/scenarios { TestClient, anonymous, becomes_true, checkpoint }
import ./account { joined, mailed_code, signed_in }
import ./main { play }
import ./people
import ./reset
import ./roles { Role }

// Returns someone whom the admin has invited, and their account's id.
pub fn invited(name: Str, role: Role = :reporter, company_id: Text? = none) -> (TestClient, Text) {
  (admin, since) = (signed_in("admin"), checkpoint())
  admin.send(Server.people.invite(name, "{name}@example.com", role, company_id))
  anonymous().send(Server.reset.set_password(mailed_code(name, since), "a-password"))
  (signed_in(name), id_of(admin, name))
}

pub fn id_of(staff: TestClient, name: Str) -> Text {
  everyone = staff.send(Server.people.list())
  copy (everyone.first_where(it => it.email == "{name}@example.com") else panic("not listed")).id
}

test "an admin invites an inspector, demotes them, and disables them" with scenarios, test_tabs {
  play(() => {
    (office, since) = (signed_in("admin").open_tab("/account"), checkpoint())
    office.click("People")
    office.click("Invite someone")
    office.type("Their name", "ann")
    office.type("Their email", "ann@example.com")
    office.type("Their role", "inspector")
    office.click("Send invitation")
    anonymous().send(Server.reset.set_password(mailed_code("ann", since), "a-password"))

    ann = signed_in("ann")
    expect ann.send(Server.people.list()).size == 2
    office.click("Manage ann@example.com")
    office.click("Make reporter")
    expect ann.send(Server.people.list()) fails e and e.kind is :forbidden
    office.click("Manage ann@example.com")
    office.click("Disable")
    expect ann.send(Server.people.list()) fails e and e.kind is :signed_out
  })
}

test "an inspector can't give a role, or change their equals or an admin" with scenarios {
  play(() => {
    ((ann, _), _) = (invited("ann", :inspector), invited("bo", :inspector))
    inviting = Server.people.invite("cy", "cy@example.com", :inspector)
    expect ann.send(inviting) fails e and e.kind is :forbidden
    for person in ann.send(Server.people.list()) {
      expect ann.send(Server.people.set_disabled(person.id, true)) fails e and e.kind is :forbidden
    }
  })
}

test "an admin can disable another, even the first, but not themselves" with scenarios {
  play(() => {
    ((ann, ann_id), first) = (invited("ann", :admin), signed_in("admin"))
    ann.send(Server.people.set_disabled(id_of(ann, "admin"), true))
    expect first.send(Server.people.list()) fails e and e.kind is :signed_out
    expect ann.send(Server.people.set_disabled(ann_id, true)) fails e and e.kind is :forbidden
  })
}

test "a newcomer waits until an inspector links them to a company" with scenarios, test_tabs {
  play(() => {
    (ines, _) = invited("ines", :inspector)
    _ = ines.send(Server.companies.add("Haulco", :contractor))
    newcomer = joined("hal").open_tab("/")
    expect newcomer.is_visible("Your account isn't linked to a company yet")

    office = ines.open_tab("/people")
    office.click("Link hal@example.com to a company")
    office.type("Reports for", "Haulco")
    office.click("Save")
    expect office.has_text(css("tbody tr", showing: "hal@example.com"), "Haulco")
    expect becomes_true(15s, () => newcomer.has_text(css(".who"), "Haulco"))
  })
}

test "nobody is both an inspector and a company's reporter" with scenarios {
  play(() => {
    admin = signed_in("admin")
    haulco = admin.send(Server.companies.add("Haulco", :contractor))
    refusal = "An inspector can't report for a company."
    expect admin.send(Server.people.invite("cy", "cy@example.com", :inspector, haulco)) fails e
      and e.message == refusal

    (_, hal_id) = invited("hal", :reporter, haulco)
    admin.send(Server.people.set_role(hal_id, :inspector))
    expect signed_in("hal").send(Server.account.me()).company is none
    expect admin.send(Server.people.link(hal_id, Edit.of(none, some(haulco)))) fails e
      and e.message == refusal
  })
}
