// What the inspectorate has on one mine for one week, as it's saved.
import ../share/entries { Entries }
import ../share/findings { DayCase, DayCases, DayChange, Finding, Outcome, Remarks, Shelf }
import ../share/weeks { Week, Weekday }
import ./comparison
import ./report { Report }

// The week and the mine's id.
pub type CaseKey = (Week, Text)

// The owner of the private rows that no company may read. No company has this id.
pub const inspectorate = "inspectorate"

pub data Case { days: DayCases = List.filled(7, DayCase {}) }

pub data Review {
  days: List<Weekday>,
  outcome: Outcome,
  remarks: Remarks,
  inspector_id: Text,
  at: Moment,
}

// The week, the mine's id, and how many reviews of that week came before.
pub type ReviewKey = (Week, Text, Int)

pub fn Case.is_quiet(self) -> Bool { @days.all(day => day == DayCase {}) }

pub fn Case.is_on(self, shelf: Shelf) -> Bool {
  claim result == any day: Weekday { shelf.holds(@days[Int(day)]) }

  not shelf.days_of(@days).is_empty()
}

// `reports` are all those on the case's mine for its week.
pub fn finding_on(reports: [Report], day: Int) -> Finding? {
  spec mine_spoke = any report in reports { report.entries()[day].status is not none }
  spec work_was_done = any report in reports { not report.entries()[day].work.is_empty() }
  spec production_was_done = any report in reports {
    any kind in report.entries()[day].work { kind.is_production }
  }

  // A contradiction needs both sides to have reported on this very day.
  claim if result?.is_contradiction == true { mine_spoke and work_was_done }
  claim (result == :silent_mine) == (work_was_done and not mine_spoke)

  // Work only goes without a finding if the mine's own report allows for it.
  claim if work_was_done and result is none {
    any report in reports {
      status = report.entries()[day].status
      status == :working or (status == :maintenance and not production_was_done)
    }
  }

  comparison.compare(reports.map(report => report.entries()[day]))
}

pub fn Case.matches(self, reports: [Report]) -> Bool {
  Weekday.all.all(day => @days[Int(day)].finding == finding_on(reports, Int(day)))
}

// One of `reports` has just gone from `was` to `now`.
pub fn Case.after_filing(self, was: Entries, now: Entries, reports: [Report]) -> Case {
  claim result.matches(reports)

  Case {
    days: List.filled_by(7, day => {
      @days[day].after_filing(change_on(was, now, day), finding_on(reports, day))
    }),
  }
}

fn change_on(was: Entries, now: Entries, day: Int) -> DayChange {
  if was[day] == now[day] { return :unchanged }
  if was[day].is_blank() { :filled_in } else { :amended }
}

pub fn Case.after_review(self, review: Review) -> Case {
  claim every day in 0..7 { result.days[day].finding == @days[day].finding }
  claim every day: Weekday {
    (was, now) = (@days[Int(day)], result.days[Int(day)])
    now == if review.days.has(day) { was.after_review(review.outcome) } else { was }
  }

  Case {
    days: List.filled_by(7, day => {
      is_chosen = review.days.any(chosen => Int(chosen) == day)
      if is_chosen { @days[day].after_review(review.outcome) } else { @days[day] }
    }),
  }
}
