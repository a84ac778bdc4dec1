// Who filed each version or signed off its week, and what they may do if they later become an
// inspector.
import calls { Edit }
import test_tabs { BrowserTab, css }
import server/scenarios { TestClient, wait }
import ../share/weeks { Weekday }
import ./main { play }
import ./people
import ./roles { Role }
import ./reports
import ./scenes/accounts { id_of, invited, signed_in }
import ./scenes/cast { Cast, christmas, in_january, new_year }
import ./scenes/readings { stages }
import ./scenes/steps { add_mine, link, report, review, sign_off }

with scenarios

// Two people called olga have each declared a day idle at Hobby. Returns its id, and the second.
fn two_olgas(c: Cast) -> (Text, TestClient) {
  hobby = add_mine(c, c.orecorp, "Hobby")
  (other, _) = invited("other", :reporter, c.orecorp, called: "olga")
  report(c.olga, hobby, "I......", week: new_year)
  report(other, hobby, "II.....", week: new_year)
  report(c.hal, hobby, "hh.....", week: new_year)
  (hobby, other)
}

fn promote(name: Str, role: Role) -> TestClient {
  admin = signed_in("admin")
  admin.send(Server.people.set_role(id_of(admin, name), role))
  signed_in(name)
}

const refusal = "You filed a report on this mine's week, so another inspector has to review it."

test "nobody reviews any day of a mine's week for which they filed" {
  play(() => {
    c = cast.set_up()
    (hobby, _) = two_olgas(c)
    olga = promote("olga", each(:inspector, :admin))
    for day in [Weekday.monday, :tuesday] {
      expect review(olga, hobby, [day], :explained, week: new_year) fails e and e.message == refusal
    }

    expect stages(c, hobby, week: new_year) == "II....."
    review(c.ines, hobby, [:monday, :tuesday], :explained, week: new_year)

    // She filed nothing for another week there, or for that week at another mine.
    report(c.hal, hobby, "h......")
    review(olga, hobby, [:monday], :explained)
    report(c.hal, c.osprey, "h......", week: new_year)
    review(olga, c.osprey, [:monday], :explained, week: new_year)
  })
}

test "a contractor's filer can't review, even after taking it all back and changing companies" {
  play(() => {
    c = cast.set_up()
    report(c.hal, c.kestrel, "......h")
    report(c.hal, c.kestrel, ".......")
    report(c.dan, c.kestrel, "d......")
    link(c.ines, "hal", c.orecorp)
    expect review(promote("hal", :inspector), c.kestrel, [:monday], :needs_visit) fails e
      and e.kind is :forbidden
  })
}

test "a filer can still read the week, whose screen says that someone else has to review it"
    with test_tabs {
  play(() => {
    c = cast.set_up()
    (hobby, _) = two_olgas(c)
    tab = promote("olga", :inspector).open_tab("/mines/{hobby}/2026-12-28")
    expect tab.is_visible(refusal)
    expect tab.texts(css(".verdict .finding")) == ["Work at an idle mine", "Work at an idle mine"]
    expect tab.count(css(".history > li")) == 3
    expect tab.count(css("main form :is(input, textarea, button)")) == 0

    colleague = c.ines.open_tab("/mines/{hobby}/2026-12-28")
    expect colleague.is_visible("Record review") and not colleague.is_visible(refusal)
  })
}

const signer_refusal = "You signed off this week for a contractor that reported on this mine, so another inspector has to review it."

test "a sign-off stops no review, apart from its signer's at that contractor's mines"
    with test_tabs {
  play(() => {
    c = in_january()
    report(invited("hana", :reporter, c.haulco).0, c.kestrel, "h......", week: new_year)
    report(c.dan, c.osprey, "d......", week: new_year)

    tab = c.ines.open_tab("/mines/{c.kestrel}/2026-12-28")
    tab.click("Explained")
    tab.type("Note", "Stockpile sales")
    sign_off(c.hal)
    wait(5s)
    tab.click("Record review")
    expect stages(c, c.kestrel, week: new_year) == "r......"

    hal = promote("hal", each(:inspector, :admin))
    expect review(hal, c.kestrel, [:monday], :needs_visit, week: new_year) fails e
      and e.message == signer_refusal
    barred = hal.open_tab("/mines/{c.kestrel}/2026-12-28")
    expect barred.is_visible(signer_refusal)
    expect barred.count(css("main form :is(input, textarea, button)")) == 0
    review(hal, c.osprey, [:monday], :explained, week: new_year)
  })
}

test "a signer is barred from reviewing even by a report that came later, and was taken back" {
  play(() => {
    c = in_january()
    (hana, _) = invited("hana", :reporter, c.haulco)
    sign_off(c.hal)
    report(hana, c.kestrel, "h......", week: new_year)
    report(hana, c.kestrel, ".......", week: new_year)
    report(c.dan, c.kestrel, "dd.....", week: new_year)
    review(c.ines, c.kestrel, [:monday], :explained, week: new_year)
    sign_off(hana)
    expect stages(c, c.kestrel, week: new_year) == "rI....."

    hal = promote("hal", :inspector)
    expect review(hal, c.kestrel, [:tuesday], :explained, week: new_year) fails e
      and e.message == signer_refusal
    report(hana, c.kestrel, "h......", week: christmas)
    review(hal, c.kestrel, [:monday], :explained, week: christmas)
  })
}

// ## Addresses

fn bylines(tab: BrowserTab) -> List<Text> {
  tab.texts(css(".history .titled small")).map(line => line.cut(',').0)
}

test "inspectors see each version's address, and reporters only its name" with test_tabs {
  play(() => {
    c = cast.set_up()
    (hobby, other) = two_olgas(c)
    for reporter in [copy c.olga, other] {
      tab = reporter.open_tab("/reports/2026-12-28/{hobby}")
      expect bylines(tab) == ["olga", "olga"]
      expect not reporter.post_call(Server.reports.one(hobby, new_year)).contains("@")
    }

    // An address is still shown once its account has been disabled, or has left the company.
    c.ines.send(Server.people.set_disabled(id_of(c.ines, "other"), true))
    _ = promote("olga", :inspector)
    expect bylines(c.ines.open_tab("/mines/{hobby}/2026-12-28"))
      == ["hal (hal@example.com)", "olga (other@example.com)", "olga (olga@example.com)"]
  })
}
