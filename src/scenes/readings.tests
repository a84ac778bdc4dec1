// Short ways to read back what the app shows and sends.
import test_tabs { css }
import server/scenarios { Checkpoint, OutgoingCall, TestClient, wait }
import ../../share/weeks { Week, Weekday }
import ../reviews
import ../sign_offs
import ../standings { Standing }
import ./cast { Cast, last_week, new_year }

// Has a letter for each day: I, P or S for an open finding of idle, production or silent, r for
// reviewed, R for reopened, a for amended away, and a dot for nothing.
pub fn stages(c: Cast, mine_id: Str, week: Week = last_week) -> Text {
  c.ines.send(Server.reviews.case_file(mine_id, week)).days
    .map(day => match (day.stage(), day.finding) {
      (:open, some(:work_while_idle)) => "I"
      (:open, some(:production_in_maintenance)) => "P"
      (:open, _) => "S"
      (:reviewed, _) => "r"
      (:reopened, _) => "R"
      (:amended_away, _) => "a"
      (:quiet, _) => "."
    })
    .join("")
}

pub fn standing(reporter: TestClient, week: Week = new_year) -> Standing {
  reporter.send(Server.sign_offs.one(week)).status.standing
}

// The cells of the download that tests pick out. findings_sheet.tests checks its headings.
pub data DownloadedDay { date: Text, work: Text, finding: Text, stage: Text, earlier_finding: Text }

// No cell may have a comma in it.
pub fn downloaded(c: Cast) -> List<DownloadedDay> {
  c.ines.get("/findings.csv").body.lines()[1..].map(line => {
    cells = line.split(',').list()
    expect cells.size == 12
    DownloadedDay {
      date: cells[0],
      work: cells[5],
      finding: cells[6],
      stage: cells[7],
      earlier_finding: cells[11],
    }
  })
}

// Returns the steps in the history of a mine's week, without their times of day.
pub fn history(c: Cast, mine_id: Str) -> List<Text> {
  steps = c.ines.open_tab("/mines/{mine_id}/{new_year}").texts(css(".history .titled"))
  steps.map(step => Text(step.cut_last(',').0))
}

pub fn mail_since(since: Checkpoint) -> List<OutgoingCall> {
  wait(10s)
  since.outgoing_calls("MAIL")
}

// Returns a line for each mail, such as "olga: 31 1", with the dates of the days that it asks for.
pub fn asked_since(since: Checkpoint) -> List<Text> {
  mail_since(since)
    .map(mail => {
      days = mail.body.lines()
        .map(line => line.words().list())
        .filter(words => { Weekday.all.any(day => words.first() == day.long) })

      "{mail.header("to").cut('@').0}: {days.map(words => words[1]).join(" ")}"
    })
    .sorted()
}

// What `asked_since` gives for all seven days of `new_year`.
pub const whole_week = "28 29 30 31 1 2 3"
