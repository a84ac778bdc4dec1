// No review or sign-off that was prepared before a change is saved without a warning, whatever
// interrupted it (rules 12 and 17).
import test_tabs { BrowserTab, css }
import server/scenarios { TestClient, stored_rows, wait }
import ./main { play }
import ./reviews
import ./visits
import ./scenes/accounts { invited, signed_in }
import ./scenes/cast { in_january, last_week, new_year }
import ./scenes/interruptions { Interruption, SessionEnd, interrupt, lose_session }
import ./scenes/readings { standing }
import ./scenes/steps { report, review }

with scenarios, test_tabs

// `prepare` fills in whatever the form lacks, and `is_prepared` says whether it lacks nothing.
// `change` is made by someone else, and `is_saved` says whether this person's decision has been.
fn expect_a_warning(
  person: TestClient,
  name: Str,
  address: Str,
  button: Str,
  prepare: fn(BrowserTab),
  is_prepared: fn(BrowserTab) -> Bool,
  change: fn(),
  is_saved: fn() -> Bool,
) {
  first = person.open_tab(address)
  prepare(first)
  when = each("before", "during", "never")
  if when == "before" {
    change()
    wait(5s)
    prepare(first)
  }

  how = each(Interruption.all)
  tab = interrupt(person, name, first, how, () => if when == "during" { change() })
  has_stayed = how is :pause | :hidden_tab | :outage | :sign_in | :sign_in_in_another_tab
  if has_stayed { expect is_prepared(tab) }

  // If the page hasn't put back what they entered, they prepare it again from what's there now.
  if is_prepared(tab) and when != "never" {
    tab.click(button)
    expect not is_saved() and tab.has_text(css("main form"), "has changed since")
    expect is_prepared(tab)
    wait(1s)
  }

  prepare(tab)
  tab.click(button)
  expect is_saved()
}

test "a review that was prepared before a change is stopped once, and no other is" {
  set_time_limit(5m)
  play(() => {
    (c, (ivan, _)) = (cast.set_up(), invited("ivan", :inspector))
    report(c.hal, c.kestrel, "r......")
    expect_a_warning(
      c.ines,
      "ines",
      "/mines/{c.kestrel}/2027-02-22",
      "Record review",
      tab => {
        tab.click("Explained")
        tab.type("Note", "A fence was mended")
      },
      tab => tab.is_checked("Explained") and tab.value("Note") == "A fence was mended",
      () => match each("filing", "review") {
        "filing" => report(c.hal, c.kestrel, "b......")
        else => review(ivan, c.kestrel, [:monday], :needs_visit)
      },
      () => stored_rows("reviews").any(row => row.value.contains("A fence was mended")),
    )
  })
}

test "a sign-off that was prepared before a change is stopped once, even if that was taken back" {
  set_time_limit(5m)
  play(() => {
    c = cast.set_up()
    ((hana, _), confirmation) = (invited("hana", :reporter, c.haulco), css("[type=checkbox]"))
    expect_a_warning(
      c.hal,
      "hal",
      "/sign-off/2027-02-22",
      "Sign off",
      tab => if not tab.is_checked(confirmation) { tab.click(confirmation) },
      tab => tab.is_checked(confirmation),
      () => {
        report(hana, c.kestrel, "b......")
        if each(false, true) { report(hana, c.kestrel, ".......") }
      },
      () => not stored_rows("sign_offs").is_empty(),
    )
  })
}

test "each change has its own warning, which a double click doesn't skip" {
  play(() => {
    c = cast.set_up()
    tab = c.ines.open_tab("/mines/{c.kestrel}/2027-02-22")

    // Neither the change that brings the form, nor her own review, stops her.
    report(c.hal, c.kestrel, "r......")
    wait(5s)
    for count in [1, 2] {
      tab.click("Review Monday")
      tab.click("Explained")
      tab.type("Note", "A fence was mended")
      tab.click("Record review")
      expect stored_rows("reviews").size == count
      wait(1s)
    }

    tab.click("Review Monday")
    tab.click("Explained")
    tab.type("Note", "And a gate")
    for letters in ["b......", "h......"] {
      report(c.hal, c.kestrel, letters)
      wait(5s)
      tab.double_click("Record review")
      expect stored_rows("reviews").size == 2
        and tab.has_text(css("main form"), "has changed since")
    }

    wait(1s)
    tab.click("Record review")
    expect stored_rows("reviews").size == 3
  })
}

// ## Sessions that end
// No `Interruption` ends a session by its age, since that signs out everyone else too.

test "a review from before a session ended doesn't call off a newer visit unwarned" {
  play(() => {
    (c, _) = (cast.set_up(), invited("ivan", :inspector))
    report(c.olga, c.kestrel, "I......")
    report(c.hal, c.kestrel, "r......")
    tab = c.ines.open_tab("/mines/{c.kestrel}/2027-02-22")
    tab.click("Explained")
    tab.type("Note", "A fence was mended")
    has_changed = each(true, false)
    lose_session("ines", tab, each(SessionEnd.all), () => {
      if has_changed {
        report(signed_in("hal"), c.kestrel, "b......")
        review(signed_in("ivan"), c.kestrel, [:monday], :needs_visit)
      }
    })

    ivan = signed_in("ivan")
    if has_changed {
      tab.click("Record review")
      expect ivan.send(Server.visits.list()).map(it => it.mine.id) == [c.kestrel]
      expect ivan.send(Server.reviews.case_file(c.kestrel, last_week)).reviews.size == 1
      expect tab.has_text(css("form"), "has changed since")
      expect tab.value("Note") == "A fence was mended"
    }

    tab.click("Record review")
    latest = ivan.send(Server.reviews.case_file(c.kestrel, last_week)).reviews.last()
    expect latest?.remarks == "A fence was mended" and ivan.send(Server.visits.list()).is_empty()
  })
}

test "a sign-off from before a session ended is stopped, and the signer is shown the new work" {
  play(() => {
    c = in_january()
    _ = invited("hana", :reporter, c.haulco)
    tab = c.hal.open_tab("/sign-off/2026-12-28")
    tab.click("No work at any mine")
    lose_session("hal", tab, each(SessionEnd.all), () => {
      report(signed_in("hana"), c.kestrel, "b......", week: new_year)
    })

    tab.click("Sign off")
    expect standing(signed_in("hana")) == :overdue
    expect tab.has_text(css("form"), "has changed since")
    expect tab.texts(css(".mine-work")) == ["Kestrel Monday: Blasting"]
  })
}
