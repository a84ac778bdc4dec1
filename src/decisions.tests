// No review or sign-off that was prepared before a change is saved without a warning, whatever
// interrupted it (rules 12 and 17).
import test_tabs { BrowserTab, css }
import server/scenarios { TestClient, stored_rows, wait }
import ./main { play }
import ./scenes/accounts { invited }
import ./scenes/cast
import ./scenes/interruptions { Interruption, interrupt }
import ./scenes/steps { report, review }

with scenarios, test_tabs

// `prepare` fills in whatever the form lacks, and `is_prepared` says whether it lacks nothing.
// `change` is made by someone else, and `is_saved` says whether this person's decision has been.
fn expect_a_warning(
  person: TestClient,
  name: Str,
  address: Str,
  button: Str,
  prepare: fn(BrowserTab),
  is_prepared: fn(BrowserTab) -> Bool,
  change: fn(),
  is_saved: fn() -> Bool,
) {
  first = person.open_tab(address)
  prepare(first)
  when = each("before", "during", "never")
  if when == "before" {
    change()
    wait(5s)
    prepare(first)
  }

  tab = interrupt(person, name, first, each(Interruption.all), () => if when == "during" {
    change()
  })

  // If the page hasn't put back what they entered, they prepare it again from what's there now.
  if is_prepared(tab) and when != "never" {
    tab.click(button)
    expect not is_saved() and tab.has_text(css("main form"), "has changed since")
    expect is_prepared(tab)
    wait(1s)
  }

  prepare(tab)
  tab.click(button)
  expect is_saved()
}

test "a review that was prepared before a change is stopped once, and no other is" {
  set_time_limit(5m)
  play(() => {
    (c, (ivan, _)) = (cast.set_up(), invited("ivan", :inspector))
    report(c.hal, c.kestrel, "r......")
    expect_a_warning(
      c.ines,
      "ines",
      "/mines/{c.kestrel}/2027-02-22",
      "Record review",
      tab => {
        tab.click("Explained")
        tab.type("Note", "A fence was mended")
      },
      tab => tab.is_checked("Explained") and tab.value("Note") == "A fence was mended",
      () => match each("filing", "review") {
        "filing" => report(c.hal, c.kestrel, "b......")
        else => review(ivan, c.kestrel, [:monday], :needs_visit)
      },
      () => stored_rows("reviews").any(row => row.value.contains("A fence was mended")),
    )
  })
}

test "so is a sign-off, even if the change was taken back" {
  set_time_limit(5m)
  play(() => {
    c = cast.set_up()
    ((hana, _), confirmation) = (invited("hana", :reporter, c.haulco), css("[type=checkbox]"))
    expect_a_warning(
      c.hal,
      "hal",
      "/sign-off/2027-02-22",
      "Sign off",
      tab => if not tab.is_checked(confirmation) { tab.click(confirmation) },
      tab => tab.is_checked(confirmation),
      () => {
        report(hana, c.kestrel, "b......")
        if each(false, true) { report(hana, c.kestrel, ".......") }
      },
      () => not stored_rows("sign_offs").is_empty(),
    )
  })
}

test "each change has its own warning, which a double click doesn't skip" {
  play(() => {
    c = cast.set_up()
    tab = c.ines.open_tab("/mines/{c.kestrel}/2027-02-22")

    // Neither the change that brings the form, nor her own review, stops her.
    report(c.hal, c.kestrel, "r......")
    wait(5s)
    for count in [1, 2] {
      tab.click("Review Monday")
      tab.click("Explained")
      tab.type("Note", "A fence was mended")
      tab.click("Record review")
      expect stored_rows("reviews").size == count
      wait(1s)
    }

    tab.click("Review Monday")
    tab.click("Explained")
    tab.type("Note", "And a gate")
    for letters in ["b......", "h......"] {
      report(c.hal, c.kestrel, letters)
      wait(5s)
      tab.double_click("Record review")
      expect stored_rows("reviews").size == 2
        and tab.has_text(css("main form"), "has changed since")
    }

    wait(1s)
    tab.click("Record review")
    expect stored_rows("reviews").size == 3
  })
}
