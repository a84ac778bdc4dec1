import test_tabs { css }
import server/scenarios { wait }
import ./companies
import ./main { play }
import ./scenes/accounts { invited }
import ./scenes/cast { Cast, busy_weeks, in_january, last_week, new_year, this_week, week_before }
import ./scenes/readings { downloaded }
import ./scenes/steps { report, review }

with scenarios, test_tabs

test "before any report, an inspector is told how to begin" {
  play(() => {
    tab = cast.set_up().ines.open_tab("/")
    expect tab.is_visible("No reports have come in yet")
      and tab.is_visible("Nothing is waiting for review.")
    expect tab.texts(css(".totals dd")) == ["0", "0", "0", "0"]
  })
}

test "the list has every week with a day to review, newest first, and totals their days" {
  play(() => {
    tab = busy_weeks().ines.open_tab("/")
    expect tab.texts(css(".totals dd")) == ["3", "3", "1", "1"]
    expect tab.texts(css("tbody strong")) == ["Osprey", "Kestrel", "Osprey"]
    expect tab.texts(css("tbody td:nth-child(2)")) == [
      "Mar 1 – Mar 7, 2027 Reports aren't due yet",
      "Feb 22 – Feb 28, 2027",
      "Feb 15 – Feb 21, 2027",
    ]
    expect tab.texts(css(".summary")) == [
      "Work at a silent mine 1 day",
      "Work at an idle mine 2 days Production during maintenance 1 day Reopened 1 day Earlier finding: Work at an idle mine Sun",
      "Work at a silent mine 2 days",
    ]
    expect tab.texts(css("tbody td:nth-child(5)"))
      == ["Haulco", "Deep Drill (taken back), Haulco", "Deep Drill"]
    expect tab.texts(css("tbody tr:nth-child(2) .sr-only")) == [
      "Monday: Work at an idle mine, visit needed",
      "Tuesday: Work at an idle mine",
      "Wednesday: Work at an idle mine",
      "Thursday: Production during maintenance",
      "Friday: Amended away",
      "Sunday: Nothing found, reopened",
    ]
  })
}

test "a reopened day that's still contradicted counts as both" {
  play(() => {
    c = busy_weeks()
    report(c.dan, c.kestrel, "b....d.")
    expect c.ines.open_tab("/").texts(css(".totals dd")) == ["4", "3", "2", "1"]
  })
}

test "weeks that were reviewed or amended away have lists of their own" {
  play(() => {
    tab = busy_weeks().ines.open_tab("/")
    tab.click("Reviewed")
    expect tab.texts(css(".summary")) == ["Work at an idle mine 1 day Visit needed"]
    expect tab.texts(css("tbody td:nth-child(5)")) == ["Deep Drill, Haulco"]
    tab.click("Amended away")
    expect tab.texts(css("tbody strong")) == ["Kestrel", "Osprey"]
  })
}

test "an inspector searches the list, and a week leaves it once it's reviewed" {
  play(() => {
    tab = busy_weeks().ines.open_tab("/review?sort=mine")
    expect tab.texts(css("tbody strong")) == ["Kestrel", "Osprey", "Osprey"]
    tab.type(css("input[type=search]"), "kest")
    wait(2s)
    expect tab.texts(css("tbody strong")) == ["Kestrel"]

    tab.click("Kestrel, Feb 22 – Feb 28, 2027")
    tab.click("Explained")
    tab.type("Note", "Stockpile sales, with dockets")
    tab.click("Record review")
    tab.click("Review")
    expect tab.texts(css("tbody strong")) == ["Osprey", "Osprey"]
    expect tab.texts(css(".totals dd")) == ["0", "3", "0", "1"]
  })
}

fn search(c: Cast, words: Str, shelf: Shelf = :to_review) -> List<Text> {
  c.ines.send(Server.docket.list(shelf, Query { search: words })).rows
    .map(it => it.mine.details.name)
}

test "a search matches the contractors that a row names, and no others at that mine" {
  play(() => {
    c = in_january()
    report(c.hal, c.kestrel, "h......", week: new_year)
    report(c.olga, c.osprey, "IWIIIII", week: new_year)
    report(c.hal, c.osprey, ".h.....", week: new_year)
    report(c.dan, c.osprey, "d......", week: new_year)
    expect c.ines.open_tab("/review?search=haul").texts(css("tbody strong")) == ["Kestrel"]
    expect search(c, "drill osprey") == ["Osprey"] and search(c, "drill kestrel").is_empty()
    expect search(c, "orecorp") == ["Kestrel", "Osprey"]

    // A row names one that took its work back, and each list's row names its own.
    report(c.dan, c.kestrel, ".d.....", week: new_year)
    report(c.dan, c.kestrel, ".......", week: new_year)
    expect search(c, "DRILL") == ["Osprey"]
    expect search(c, "DRILL", shelf: :amended_away) == ["Kestrel"]
    expect search(c, "haul", shelf: :amended_away).is_empty()
  })
}

test "a mine that needs a visit for two weeks counts once" {
  play(() => {
    c = busy_weeks()
    review(c.ines, c.osprey, [:monday], :needs_visit, week: week_before)
    review(c.ines, c.osprey, [:monday], :needs_visit, week: this_week)
    expect c.ines.open_tab("/").texts(css(".totals dd")) == ["3", "1", "1", "2"]
  })
}

test "a long list has each week on just one of its pages, in any order" {
  play(() => {
    c = cast.set_up()
    waiting =
      weeks.going_back(last_week, 30).flat_map(week => [(week, c.kestrel), (week, c.osprey)])
    for (week, mine_id) in waiting { report(c.hal, mine_id, "......h", week: week) }

    for order in ["", "week", "mine", "-mine", "nonsense"] {
      var listed = List<CaseKey>()
      for number in 1..=3 {
        page = c.ines.send(Server.docket.list(:to_review, Query { sort: order, page: number }))
        expect page.total == 60
        listed.append(page.rows.map(row => (row.week, row.mine.id)))
      }

      expect listed.size == 60 and waiting.all(key => listed.has(key))
    }
  })
}

test "a row and a visit sort small letters last, and a mine's week and the download don't" {
  play(() => {
    c = cast.set_up()
    (abe, _) = invited("abe", :reporter, c.ines.send(Server.companies.add("apex", :contractor)))
    report(c.olga, c.kestrel, "I......")
    report(c.hal, c.kestrel, "h......")
    report(c.dan, c.kestrel, "d......")
    report(abe, c.kestrel, "b......")
    review(c.ines, c.kestrel, [:monday], :needs_visit)

    tab = c.ines.open_tab("/review?shelf=reviewed")
    expect tab.texts(css("tbody td:nth-child(5)")) == ["Deep Drill, Haulco, apex"]
    tab.visit("/visits")
    expect tab.has_text(css(".request"), "On site: Deep Drill, Haulco, apex.")
    tab.visit("/mines/{c.kestrel}/{last_week}")
    expect tab.texts(css(".side-by-side .titled small")) == ["apex", "Deep Drill", "Haulco"]
    expect downloaded(c).map(day => day.work)
      == ["apex: Blasting / Deep Drill: Drilling / Haulco: Hauling"]
  })
}
