// A reporter's first screen, with their company's recent weeks.
import icons { Icon }
import locale
import time
import ../../share/weeks { Week }
import ../../src/check_in { CheckIn, DueReport, OwnRow, OwnWeek }
import ../../src/standings { WeekStatus }
import ./dates
import ./layout { Shell }
import ./marks { Legend, WeekStrip }
import ./mine_picker { MinePicker }
import ./sign_off_marks { StandingLabel }

view CheckInScreen(from: Week? = none) at "/reports" in Shell {
  live overview = await Server.check_in.overview(from)

  <title>"Weekly check-in"</title>
  <header>
    <hgroup>
      <h1>"Weekly check-in"</h1>
      <p>
        match @overview.kind {
          :operator => "Tell the inspectorate what each of {@overview.company}'s mines was doing."
          :contractor => "Tell the inspectorate where {@overview.company} worked, and what it did there."
        }
      </p>
    </hgroup>
    <Legend kind={@overview.kind}/>
  </header>
  if @overview.mines.is_empty() {
    <p class="empty">"The inspectorate hasn't registered any mines that you can report on."</p>
    if @overview.kind is :operator { return }
  }
  if @overview.kind is :operator {
    <DueNotice due={@overview.due} count={@overview.due_count}/>
  }
  if not @overview.due_weeks.is_empty() { <DueWeeks due={@overview.due_weeks}/> }
  for own in @overview.weeks { <WeekCard own={own} overview={@overview}/> }
  <nav class="row" aria-label="Weeks">
    if from is not none { <a href="/reports">"Latest weeks"</a> }
    if @overview.earlier is some(week) {
      <a class="end" href="/reports?from={week}">"Earlier weeks"</a>
    }
  </nav>
}

view DueNotice(due: [DueReport], count: Int) {
  if due.is_empty() {
    <p class="alert success">"You're up to date. Every week that has ended is reported."</p>
    return
  }

  <div class="alert warning due">
    <strong>"{count.with_noun("report is", "reports are")} due"</strong>
    <ul>
      for i, report in due key i {
        <li>
          <a href="/reports/{report.week}/{report.mine.id}">
            "{report.mine.name}, week of {locale.date(report.week)}"
          </a>
        </li>
      }
      if count > due.size { <li>"and {count - due.size} earlier"</li> }
    </ul>
  </div>
}

const due_weeks_shown = 6

view DueWeeks(due: [Week]) {
  shown = min(due.size, due_weeks_shown)

  <div class="alert warning due">
    <strong>"{due.size.with_noun("week is", "weeks are")} due to be signed off"</strong>
    <SignOffLinks due={due[..shown]}/>
    if due.size > shown {
      <details>
        <summary>"and {due.size - shown} earlier"</summary>
        <SignOffLinks due={due[shown..]}/>
      </details>
    }
  </div>
}

view SignOffLinks(due: [Week]) {
  <ul>
    for week in due key week {
      <li><a href="/sign-off/{week}">"Week of {locale.date(week)}"</a></li>
    }
  </ul>
}

view WeekCard(own: OwnWeek, overview: CheckIn) {
  live others = overview.mines.filter(mine => not own.rows.any(row => row.mine.id == mine.id))
  var is_picking = false

  <section class="card week-card">
    <header>
      <div class="titled">
        <h2>{dates.week_text(own.week)}</h2>
        <small>{dates.nickname(own.week, overview.today)}</small>
      </div>
      // An operator's week already has each mine with a day that it can report.
      if overview.kind is :contractor and not @others.is_empty() {
        <button
          class="small"
          aria-label="Add a mine for {dates.week_text(own.week)}"
          on.click={@is_picking = true}
        >
          <Icon name={icons.plus}/>"Add a mine"
        </button>
      }
    </header>
    if own.rows.is_empty() { <p class="muted">"Nothing reported."</p> }
    for row in own.rows key row.mine.id {
      <ReportRow row={row} week={own.week} today={overview.today}/>
    }
    if own.status is some(status) {
      <SignOffRow status={status} week={own.week} today={overview.today}/>
    }
  </section>
  if @is_picking {
    <MinePicker mines={@others} week={own.week} on.close={@is_picking = false}/>
  }
}

view ReportRow(row: OwnRow, week: Week, today: time.Date) {
  live is_due = row.missing_days > 0 and weeks.is_over(week, today)
  live verb = if row.missing_days > 0 { "Report" } else { "Amend" }

  <div class="report-row">
    <div class="titled"><strong>{row.mine.name}</strong><small>{row.mine.district}</small></div>
    <WeekStrip days={row.entries}/>
    <span class="status" class.warning={@is_due} class.success={row.missing_days == 0}>
      if @is_due {
        "{row.missing_days.with_noun("day", "days")} due"
      } else if row.missing_days > 0 {
        "Not due yet"
      } else if row.version_count > 1 {
        "Filed, version {row.version_count}"
      } else {
        "Filed"
      }
    </span>
    <a
      class="button small"
      class.primary={@is_due}
      href="/reports/{week}/{row.mine.id}"
      aria-label="{@verb} {row.mine.name} for {dates.week_text(week)}"
    >
      {@verb}
    </a>
  </div>
}

view SignOffRow(status: WeekStatus, week: Week, today: time.Date) {
  live verb = if status.standing.is_signed_off { "See the sign-off" } else { "Sign off" }

  <div class="sign-off-row">
    <StandingLabel status={status}/>
    if weeks.is_over(week, today) {
      <a
        class="button small"
        class.primary={status.is_due}
        href="/sign-off/{week}"
        aria-label="{@verb} for {dates.week_text(week)}"
      >
        {@verb}
      </a>
    }
  </div>
}
