// What comparing a day's reports can show, and how far its review has got.
import unicode
import ./weeks { Weekday }

pub table Finding           | label: Str                      | is_contradiction: Bool {
  work_while_idle           | "Work at an idle mine"          | true
  production_in_maintenance | "Production during maintenance" | true
  silent_mine               | "Work at a silent mine"         | false
}

pub table severity(finding: Finding?) -> Int {
  some(:work_while_idle)           => 3
  some(:production_in_maintenance) => 2
  some(:silent_mine)               => 1
  none                             => 0
}

pub table Outcome | label: Str {
  explained       | "Explained"
  needs_visit     | "Visit needed"
  visited         | "Visited"
}

pub type Remarks = Text
  where not unicode.trim(it).is_empty() and it.char_count() <= 2_000,
    "Write a note of up to 2,000 characters."

// Why someone may not review a mine's week.
pub table Conflict | cause: Str {
  filed            | "You filed a report on this mine's week"
  signed_off       | "You signed off this week for a contractor that reported on this mine"
}

pub fn Conflict.notice(self) -> Text { "{@cause}, so another inspector has to review it." }

// What a new version of a report did to one of its days.
pub type DayChange = unchanged | filled_in | amended

pub type Stage = quiet | open | reopened | amended_away | reviewed

// One day at one mine. `outcome` is that of its latest review, and stays when the day is reopened.
// `earlier_finding` is the worst contradiction that it has had, if that's worse than `finding`.
pub data DayCase {
  finding: Finding? = none,
  outcome: Outcome? = none,
  is_reopened: Bool = false,
  had_finding_amended: Bool = false,
  earlier_finding: Finding? = none,
}
  where earlier_finding is none
    or (earlier_finding?.is_contradiction == true and severity(earlier_finding) > severity(finding))

fn DayCase.worst_finding(self) -> Finding? {
  if @earlier_finding is none { @finding } else { @earlier_finding }
}

pub fn DayCase.stage(self) -> Stage {
  if @outcome is not none {
    return if @is_reopened { :reopened } else { :reviewed }
  }

  if @finding is not none { return :open }
  if @had_finding_amended { :amended_away } else { :quiet }
}

pub fn DayCase.awaits_review(self) -> Bool {
  // A finding that nobody has reviewed is never left off the list.
  claim if @finding is not none and @outcome is none { result }

  @stage() is :open | :reopened
}

pub fn DayCase.needs_visit(self) -> Bool { @outcome == :needs_visit }

// `finding` is what the reports show now.
pub fn DayCase.after_filing(self, change: DayChange, finding: Finding?) -> DayCase {
  claim result.finding == finding and result.outcome == @outcome

  // A change reopens a reviewed day, whatever it changes to. The other days stay as they were.
  claim if change is not :unchanged and @outcome is not none { result.awaits_review() }
  claim if change is :unchanged and finding == @finding { result == self }

  // No amendment makes a finding vanish without a trace.
  claim if change is :amended and @finding is not none { result.stage() is not :quiet }
  claim if @finding?.is_contradiction == true { result.stage() is not :quiet }
  claim if @had_finding_amended { result.had_finding_amended }

  // The earlier finding is the worst that the day has had, just when that's a worse contradiction.
  spec worst = @worst_finding()
  spec is_softened = worst?.is_contradiction == true and severity(worst) > severity(finding)
  claim result.earlier_finding == if is_softened { worst } else { none }

  // Only a silent day can be cleared without a trace, by filling in what was blank.
  is_accounted_for = @finding == :silent_mine and change is not :amended
  alters_finding = @finding is not none and finding != @finding and not is_accounted_for
  DayCase {
    finding,
    outcome: @outcome,
    is_reopened: @is_reopened or (change is not :unchanged and @outcome is not none),
    had_finding_amended: @had_finding_amended or alters_finding,
    earlier_finding: none,
  }.having_had(@worst_finding())
}

// Makes `past` the earlier finding, if it's a worse contradiction than any that the day shows.
pub fn DayCase.having_had(self, past: Finding?) -> DayCase {
  is_worse = past?.is_contradiction == true and severity(past) > severity(@worst_finding())
  if is_worse { DayCase { ..self, earlier_finding: past } } else { self }
}

pub fn DayCase.after_review(self, outcome: Outcome) -> DayCase {
  claim result.stage() is :reviewed and result.outcome == outcome and result.finding == @finding
  claim result.earlier_finding == @earlier_finding

  DayCase { ..self, outcome, is_reopened: false }
}

// A week's days, from Monday on.
pub type DayCases = List<DayCase> where it.size == 7

// The lists that an inspector works from. A mine's week is on each that one of its days is.
pub type Shelf = to_review | to_visit | reviewed | amended_away

pub fn Shelf.days_of(self, days: DayCases) -> List<Weekday> {
  claim every day: Weekday { result.has(day) == @holds(days[Int(day)]) }

  Weekday.all.filter(day => @holds(days[Int(day)]))
}

pub fn Shelf.holds(self, day: DayCase) -> Bool {
  // What's on each list, without relying on `stage`.
  claim result == match self {
    :to_review => if day.outcome is none { day.finding is not none } else { day.is_reopened }
    :to_visit => day.outcome == :needs_visit
    :reviewed => day.outcome is not none and not day.is_reopened
    :amended_away => day.had_finding_amended and day.finding is none and day.outcome is none
  }

  match self {
    :to_review => day.awaits_review()
    :to_visit => day.needs_visit()
    :reviewed => day.stage() is :reviewed
    :amended_away => day.stage() is :amended_away
  }
}
