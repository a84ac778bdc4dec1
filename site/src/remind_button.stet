// The button that reminds a mine of a week, and the date on which that was last done.
import locale
import time
import widgets/toasts
import ../../share/weeks { Week }
import ../../src/mines { ListedMine }
import ../../src/reminders
import ./dates

pub view Reminding(mine: ListedMine, week: Week, is_offered: Bool, reminded_on: time.Date?) {
  if not is_offered and reminded_on is none { return }

  <div class="reminding">
    if is_offered {
      <button
        class="small"
        aria-label="Remind {mine.details.name} of {dates.week_text(week)}"
        on.click={
          count = await Server.reminders.send(mine.id, week)
          toasts.show(
            "The reminder is going to {count.with_noun("person", "people")}.",
            kind: :success,
          )
        }
      >
        "Remind"
      </button>
    }
    if reminded_on is some(day) { <small class="muted">"Reminded {locale.date(day)}"</small> }
  </div>
}
