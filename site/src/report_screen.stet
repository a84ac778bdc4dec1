// Where a reporter fills in one week at one mine, or amends it.
import drafts
import editing { Draft }
import notices { Notices }
import router
import widgets/toasts
import ../../share/entries
import ../../share/weeks { Week, Weekday }
import ../../src/reports { OwnReport }
import ./dates
import ./layout { Shell }
import ./report_grid { StatusGrid, WorkGrid }
import ./unfiled
import ./version_entry { VersionEntry }

view ReportScreen(week: Week, mine_id: Text) at "/reports/{week}/{mine_id}" in Shell {
  live report = await Server.reports.one(mine_id, week)

  <title>"{@report.mine}, {dates.week_text(week)}"</title>
  <header>
    <hgroup>
      <h1>{@report.mine}</h1>
      <p>"{dates.week_text(week)} · {@report.district}"</p>
    </hgroup>
    <a href="/reports">"All your reports"</a>
  </header>
  <div class="with-aside">
    // The form starts over if they're moved to another company, which mustn't get this one's days.
    <ReportForm key={@report.company_id} report={@report} week={week} mine_id={mine_id}/>
    <aside>
      <h2>"Versions"</h2>
      if @report.versions.is_empty() {
        <p class="muted">
          "Nothing has been filed for this week. You can amend a report later, and every version is kept."
        </p>
      }
      <ol class="history">
        for version in @report.versions.reversed() { <VersionEntry version={version}/> }
      </ol>
    </aside>
  </div>
}

view ReportForm(report: OwnReport, week: Week, mine_id: Text) {
  var draft = Draft.of(entries.to_form(report.entries))
  live needs_reason = report.was_signed_off
    or (@draft.value() is some(days)
      and entries.is_amendment(report.entries, entries.from_form(days)))

  // An inspector may move the mine's dates past a day that was entered but not filed. Nobody could
  // then undo that entry, and it would have the whole filing refused.
  task restore_locked_days {
    run while report.kind is :operator
    restart on report.dates, @draft.value()

    for day in Weekday.all {
      saved = entries.to_form(report.entries)[Int(day)]
      if not report.dates.days_in(week).has(day) and @draft[Int(day)].value() != saved {
        @draft[Int(day)].set(saved)
      }
    }
  }

  fn leave() {
    unfiled.discard_others("/reports/{week}/{mine_id}")
    router.return_to("/reports")
  }

  <form
    class="card"
    edits={edit @draft}
    key={report.company_id}
    on.submit={
      await Server.reports.file(report.company_id, mine_id, week, form)
      toasts.show("Your report on {report.mine} has been filed.", kind: :success)
      form.reset()
      leave()
    }
  >
    if dates.limits_text(report.dates, week) is some(limits) {
      <div class="alert titled">
        <strong>{limits}</strong>
        match report.kind {
          :operator => "You can't fill in or change a day outside this mine's dates."
          :contractor => "Part or all of this week is outside this mine's dates. Check that it's the right mine."
        }
      </div>
    }
    if report.was_signed_off {
      <p class="alert">
        "Your company has signed off this week. If you file anything more for it, say why, and then sign it off again."
      </p>
    }
    match report.kind {
      :operator => <StatusGrid
        days={edit @draft}
        week={week}
        today={report.today}
        mine={report.dates}
      />
      :contractor => <WorkGrid days={edit @draft} week={week} today={report.today}/>
    }
    for day in Weekday.all { <FiledMeanwhile report={report} day={day}/> }
    <label>
      if @needs_reason { "Reason for the change" } else { "Note (optional)" }
      <textarea name="note" rows="2"></textarea>
    </label>
    <small class="muted">"Only your company and the inspectorate can read this report."</small>
    <drafts.Autosave name="report for {report.company_id}"/>
    <footer>
      <button
        type="button"
        on.click={
          form.reset()
          leave()
        }
      >
        "Cancel"
      </button>
      <button class="primary">
        if report.versions.is_empty() { "File report" } else { "File new version" }
      </button>
    </footer>
  </form>
}

// Once a press has been stopped, this says what a day that has changed now has. If they changed it
// too, it asks which to keep.
view FiledMeanwhile(report: OwnReport, day: Weekday) {
  <Notices
    field={report_grid.part_name(day, report.kind)}
    role="group"
    aria-label={day.long}
    class="alert warning meanwhile"
  >
    view show(notice) {
      if notice.kind is :changed_elsewhere {
        <div class="titled">
          <strong>"{day.long} now has: {report.entries[Int(day)].describe()}"</strong>
          <small>{notice.text}</small>
        </div>
      } else {
        {notice.text}
      }
      <notices.Buttons notice={notice}/>
    }
  </Notices>
}
