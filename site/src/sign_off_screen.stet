// Where a contractor's reporter checks a week's work at every mine, and signs it off.
import router
import widgets/toasts
import ../../share/weeks { Week }
import ../../src/sign_offs { WeekToSign }
import ./dates
import ./decision { based_on, on_behalf_of }
import ./layout { Shell }
import ./sign_off_marks { SignOffHistory, StandingLabel, WorkAtMines, first_number }

view SignOffScreen(week: Week, before: Int? = none) at "/sign-off/{week}" in Shell {
  live shown = await Server.sign_offs.one(week, before)
  live signer = on_behalf_of(@shown.filed.company_id)

  <title>"Sign-off, {dates.week_text(week)}"</title>
  <header>
    <hgroup>
      <h1>"Sign-off"</h1>
      <p>"{dates.week_text(week)} · {@shown.company}"</p>
    </hgroup>
    <a href="/reports">"All your reports"</a>
  </header>
  if @signer.has_moved {
    <p class="alert warning">
      "You now report for another company, so you can't sign off from this screen."
    </p>
    return
  }
  <div class="with-aside">
    <section class="card week-card">
      <header>
        <h2>"Your work at every mine"</h2><StandingLabel status={@shown.status}/>
      </header>
      if @shown.work.is_empty() { <p class="muted">"No work is reported for this week."</p> }
      <WorkAtMines work={@shown.work}/>
      if not weeks.is_over(week, @shown.today) {
        <p class="alert">"You can sign off this week once it has ended."</p>
      } else if not @shown.status.standing.is_signed_off {
        <SignOffForm shown={@shown} week={week}/>
      }
    </section>
    <aside>
      <h2>"Sign-offs"</h2>
      if before is not none {
        <a href="/sign-off/{week}">"Latest sign-offs"</a>
      } else if @shown.sign_offs.is_empty() {
        <p class="muted">"This week has never been signed off."</p>
      }
      <SignOffHistory
        sign_offs={@shown.sign_offs}
        earlier="/sign-off/{week}?before={first_number(@shown.sign_offs)}"
      />
    </aside>
  </div>
}

view SignOffForm(shown: WeekToSign, week: Week) {
  live decision = based_on(shown.filed)

  <form
    key={@decision.form_key}
    on.submit={
      await Server.sign_offs.sign(week, @decision.seen) catch error {
        fail @decision.after_refusal(error)
      }
      toasts.show("{dates.week_text(week)} has been signed off.", kind: :success)
      router.return_to("/reports")
    }
  >
    <label>
      <input type="checkbox" required/>
      if shown.work.is_empty() { "No work at any mine" } else { "No other work at any mine" }
    </label>
    <small class="muted">
      "If anything is missing, "
      <a href="/reports?from={week}">"report it first"</a>
      ". A sign-off can't be changed, and any later filing for this week ends it."
    </small>
    <footer>
      <button type="button" on.click={router.return_to("/reports")}>"Cancel"</button>
      <button class="primary">"Sign off"</button>
    </footer>
  </form>
}
