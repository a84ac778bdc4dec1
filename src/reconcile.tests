// Compares the server with a plain model, which keeps a log and works everything out from that.
import random
import extra/data_table { Query }
import server/scenarios
import ../share/findings { Outcome }
import ../share/weeks { Weekday }
import ./docket
import ./main { play }
import ./visits
import ./reviews
import ./scenes/cast { Cast, last_week }
import ./scenes/readings { downloaded }
import ./scenes/steps { report, review }

// Two days are enough to tell them apart, and make it likely that steps meet.
type DayIndex = Int where 0 <= it <= 1
type Choice = Int where 0 <= it <= 3
type Company = orecorp | haulco | deep_drill
type Step = file(Company, DayIndex, Choice) | review(DayIndex, Outcome)
type Steps = List<Step> where it.size <= 14

fn letter_for(company: Company, choice: Choice) -> Str {
  (if company is :orecorp { "IMW." } else { "hrd." })[choice..choice + 1]
}

fn said(log: [Step], company: Company, day: Int) -> Str {
  for step in reverse log {
    if step is :file(who, on, choice) and who == company and on == day {
      return letter_for(who, choice)
    }
  }

  "."
}

fn finding_in(log: [Step], day: Int) -> Str {
  work: Text = "{said(log, :haulco, day)}{said(log, :deep_drill, day)}"
  match said(log, :orecorp, day) {
    _ if work == ".." => ""
    "." => "silent_mine"
    "I" => "work_while_idle"
    "M" if work.has('h') or work.has('d') => "production_in_maintenance"
    else => ""
  }
}

fn earlier_finding_in(log: [Step], day: Int) -> Str {
  for contradiction in ["work_while_idle", "production_in_maintenance"] {
    if finding_in(log, day) == contradiction { return "" }
    for at in 0..log.size {
      if finding_in(log[..at], day) == contradiction { return contradiction }
    }
  }

  ""
}

fn awaits_review(log: [Step], day: Int) -> Bool {
  reviewed_at = log.find_last_where(step => step is :review(on, _) and on == day)
    else return finding_in(log, day) != ""
  log[reviewed_at..].any(step => step is :file(_, on, _) and on == day)
}

fn needs_visit(log: [Step], day: Int) -> Bool {
  log.last_where(step => step is :review(on, _) and on == day) is some(:review(_, :needs_visit))
}

fn was_amended_away(log: [Step], day: Int) -> Bool {
  is_reviewed = log.any(step => step is :review(on, _) and on == day)
  if is_reviewed or finding_in(log, day) != "" { return false }
  for at, step in log {
    :file(who, _, _) = step else continue
    (was, now) = (finding_in(log[..at], day), finding_in(log[..at + 1], day))
    if was != "" and now != was and said(log[..at], who, day) != "." { return true }
  }

  false
}

// What the download says of the contractors on a day, in order of name.
fn contractors_in(log: [Step], day: Int) -> Text {
  var named = List<Text>()
  for (company, name) in [(Company.deep_drill, "Deep Drill"), (Company.haulco, "Haulco")] {
    if not log.any(step => step is :file(who, on, _) and who == company and on == day) { continue }
    work = match said(log, company, day) {
      "h" => "Hauling"
      "r" => "Repairs"
      "d" => "Drilling"
      else => "taken back"
    }

    named.push("{name}: {work}")
  }

  named.join(" / ")
}

// Takes the step on the server, unless it would change nothing. Returns whether it did.
fn take_step(c: Cast, log: [Step], step: Step) -> Bool {
  match step {
    :file(company, day, choice) => {
      if said(log, company, day) == letter_for(company, choice) { return false }
      after = log + [step]
      reporter = [copy c.olga, copy c.hal, copy c.dan][Int(company)]
      report(reporter, c.kestrel, "{said(after, company, 0)}{said(after, company, 1)}.....")
    }
    :review(day, outcome) => {
      if not awaits_review(log, day) and not needs_visit(log, day) { return false }
      review(c.ines, c.kestrel, [Weekday.all[day]], outcome)
    }
  }

  true
}

fn follows_model(steps: [Step]) {
  play(() => {
    c = cast.set_up()
    var log = List<Step>()
    for step in steps {
      if not take_step(c, log, step) { continue }
      log.push(step)

      days = c.ines.send(Server.reviews.case_file(c.kestrel, last_week)).days
      for day in 0..2 {
        expect (days[day].finding?.name else "") == finding_in(log, day)
        expect (days[day].earlier_finding?.name else "") == earlier_finding_in(log, day)
        expect days[day].awaits_review() == awaits_review(log, day)
        expect days[day].needs_visit() == needs_visit(log, day)
        expect (days[day].stage() is :amended_away) == was_amended_away(log, day)
      }

      for line in downloaded(c) {
        expect line.work == contractors_in(log, if line.date == "{last_week}" { 0 } else { 1 })
      }

      listed = c.ines.send(Server.docket.list(:to_review, Query {})).total
      expect listed == if awaits_review(log, 0) or awaits_review(log, 1) { 1 } else { 0 }
      kept = c.ines.send(Server.docket.list(:amended_away, Query {})).total
      expect kept == if was_amended_away(log, 0) or was_amended_away(log, 1) { 1 } else { 0 }
      to_visit = c.ines.send(Server.visits.list()).size
      expect to_visit == if needs_visit(log, 0) or needs_visit(log, 1) { 1 } else { 0 }
    }
  })
}

test "findings, reopenings and visits follow from what has happened" (steps: Steps) with scenarios {
  set_time_limit(3m)
  follows_model(steps)
}

test "the server agrees with the model after a long history" with scenarios {
  set_time_limit(3m)
  var dice = random.new(each(1, 2, 3)), steps = List<Step>()
  for _ in 0..80 {
    day = dice.below(2)
    steps.push(match dice.below(4) {
      3 => :review(day, Outcome.all[dice.below(3)])
      who => :file(Company.all[who], day, dice.below(4))
    })
  }

  follows_model(steps)
}

test "the server agrees with the model when no review hides what was amended away" with scenarios {
  set_time_limit(3m)
  var dice = random.new(each(1, 2, 3))
  follows_model(
    List.filled_by(30, _ => Step.file(Company.all[dice.below(3)], dice.below(2), dice.below(4)))
  )
}
