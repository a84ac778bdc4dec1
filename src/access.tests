import calls { Edit }
import server/access_test { Customer }
import server/scenarios { anonymous }
import server/two_worlds
import ./account { joined, signed_in }
import ./cast
import ./main { play }
import ./mines { mine_of }
import ./people { id_of, invited }
import ./companies

// This fails if a user can see or change what's another's, or use what's only for staff. It finds
// each export by itself. What the app is meant to share is listed here.
test "each route keeps users apart" with scenarios {
  set_time_limit(5m)
  access_test.run(play, set_up_users, [
    :shared("/_calls/account/join"),
    :shared("/_calls/reset/*"),
  ])
}

// The test above lets a `:shared` route send anything. This one plays a scene twice, changing only
// a secret, and fails if any route then sends an outsider something different.
test "only staff can tell what a member's email address is" with scenarios {
  set_time_limit(5m)
  two_worlds.run(play, worlds => {
    (admin, (bo, _)) = (signed_in("admin"), invited("bo"))
    _ = worlds.secretly_either(
      owner: admin,
      outsiders: [bo, anonymous()],
      () => admin.post_call(Server.people.invite("Ann", "ann@example.com", :reporter)),
      () => admin.post_call(Server.people.invite("Ann", "amy@example.com", :reporter)),
    )
  })
}

// List what a lower role may use after `except`, so that a route that's added later is refused too.
const only_for_admins = """
  /_calls/people/* except /_calls/people/list /_calls/people/invite /_calls/people/withdraw
  /_calls/people/set_disabled /_calls/people/link
  """

// This is called for each of two operators, on one server. If the test can't make an export work,
// it prints a line to add here, and a release waits for that.
fn set_up_users(name: Str) -> Customer {
  (user, signed_out, admin) = (joined(name), joined("old-{name}"), signed_in("admin"))
  company_id = admin.send(Server.companies.add("{name} Mining", :operator))
  mine_id = admin.send(Server.mines.add(mine_of(company_id, "{name} Pit")))
  _ = admin.send(Server.people.link(id_of(admin, name), Edit.of(none, some(company_id))))
  cast.report(user, mine_id, "WWMII..", note: "{name}'s note")
  contractor_id = admin.send(Server.companies.add("{name} Haulage", :contractor))
  cast.report(invited("hauler-{name}", :reporter, contractor_id).0, mine_id, "hhhh...")
  cast.review(admin, mine_id, [:thursday], :needs_visit)

  expect signed_out.post("/_calls/sign_out", "").status() == 204
  ((clerk, _), (leaver, leaver_id)) =
    (invited("clerk-{name}", :inspector), invited("left-{name}", :inspector))
  Customer {
    people: [user],
    staff: [copy admin, copy clerk],  // They may see every user's data.
    staff_only: [
      "/_calls/people/*", "/_calls/companies/*", "/_calls/mines/*", "/_calls/visits/*",
      "/findings.csv", "/_calls/board/*", "/_calls/docket/*", "/_calls/reviews/*",
    ],
    refused: [(signed_out, "/_calls/account/me"), (clerk, only_for_admins)],
    leavers: [(leaver, admin.new_call(Server.people.set_disabled(leaver_id, true)))],
  }
}
