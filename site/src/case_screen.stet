// One mine's week, with the accounts side by side, a form to review them, and all that came before.
import locale
import widgets/toasts
import ../../share/findings { Outcome, Shelf }
import ../../share/weeks { Week }
import ../../src/reviews { CaseFile }
import ./case_history { CaseHistory }
import ./dates { WeekSwitcher }
import ./decision { based_on }
import ./layout { Shell }
import ./side_by_side { SideBySide }
import ./sign_off_marks { WaitingOn }

view CaseScreen(
  mine_id: Text,
  week: Week,
  for_visit: Bool = false,
) at "/mines/{mine_id}/{week}" in Shell {
  live file = await Server.reviews.case_file(mine_id, week)
  live mine = @file.mine

  // These don't follow the file, or a note could end up on days that it wasn't written for.
  var ticked = suggested_ticks(@file, for_visit)

  <title>"{@mine.details.name}, {dates.week_text(week)}"</title>
  <header>
    <hgroup>
      <h1>{@mine.details.name}</h1>
      <p>
        "{@mine.operator} · {@mine.details.district} · "
        <a href="/mines/{mine_id}">"All its weeks"</a>
      </p>
    </hgroup>
    <WeekSwitcher week={week} today={@file.today} base="/mines/{mine_id}"/>
  </header>
  if dates.limits_text(@mine.details.dates(), week) is some(text) {
    <div class="alert titled">
      <strong>{text}</strong>
      "Part or all of this week is outside this mine's dates."
    </div>
  }
  if not weeks.is_over(week, @file.today) and @file.days.any(day => day.finding == :silent_mine) {
    <p class="alert">
      "This week isn't over. The mine's report isn't due until the end of {locale.date(weeks.date_of(week, :sunday), :full)}."
    </p>
  }
  if not @file.waiting_on.is_empty() {
    <div class="alert titled">
      <strong><WaitingOn contractors={@file.waiting_on}/></strong>
      "Until this week is signed off, some of its work may not have been reported."
    </div>
  }
  <div class="with-aside">
    <ReviewForm
      file={@file}
      week={week}
      for_visit={for_visit}
      ticked={edit @ticked}
      on.record={@ticked = suggested_ticks(@file, for_visit)}
    />
    <aside>
      <h2>"History"</h2>
      <CaseHistory file={@file}/>
    </aside>
  </div>
}

view ReviewForm(file: CaseFile, week: Week, for_visit: Bool, edit ticked: List<Bool>, on.record) {
  live is_quiet = file.days.all(day => day.stage() is :quiet)
  live decision = based_on(file.progress, has_fields: not @is_quiet)

  <form
    class="card"
    on.submit={
      await Server.reviews.record(file.mine.id, week, @decision.seen, form) catch error {
        fail @decision.after_refusal(error)
      }
      form.reset()
      @decision.start_again()
      await on.record()
      toasts.show("Your review has been recorded.", kind: :success)
    }
  >
    <fieldset name="days" aria-label="Days">
      <SideBySide file={file} week={week} ticked={edit @ticked}/>
    </fieldset>
    if file.conflict is some(conflict) {
      <p class="alert warning">{conflict.notice()}</p>
    } else if @is_quiet {
      <p class="muted">"There's nothing to review in this week."</p>
    } else {
      <fieldset name="outcome" class="outcomes">
        <legend>"Your review of the ticked days"</legend>
        for outcome in Outcome.all {
          <label>
            <input
              type="radio"
              name="outcome"
              value={outcome.name}
              aria-label={outcome.label}
              required
            />
            <span class="titled">{outcome.label}<small>{meaning_of(outcome)}</small></span>
          </label>
        }
      </fieldset>
      <label>"Note" <textarea name="remarks" rows="3" required></textarea></label>
      <small class="muted">
        "Only inspectors can read a review, and it can't be changed afterward."
      </small>
      <footer>
        <a class="button" href={if for_visit { "/visits" } else { "/review" }}>
          "Back to the list"
        </a>
        <button class="primary">"Record review"</button>
      </footer>
    }
  </form>
}

// Ticks the days that are waiting for review, unless there are none or the inspector came to record
// a visit.
fn suggested_ticks(file: CaseFile, for_visit: Bool) -> List<Bool> {
  is_waiting = file.days.any(day => day.awaits_review())
  shelf: Shelf = if for_visit or not is_waiting { :to_visit } else { :to_review }
  file.days.map(day => shelf.holds(day))
}

table meaning_of(outcome: Outcome) -> Str {
  :explained   => "No visit is needed"
  :needs_visit => "Add it to the visits"
  :visited     => "Say what was found"
}
