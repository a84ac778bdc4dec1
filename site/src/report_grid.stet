// The grids in which a week is filled in. Each has a column for each day.
import editing { Draft }
import icons { Icon }
import time
import ../../share/entries { Entry, FormDays, Status, StatusChoice, Work }
import ../../share/register { CompanyKind, MineDates }
import ../../share/weeks { Week, Weekday }
import ./dates { DayHeading }
import ./marks { StatusIcon }

fn days_begun(week: Week, today: time.Date) -> List<Weekday> {
  Weekday.all.filter(day => weeks.date_of(week, day) <= today)
}

// A form names each part of its draft by the path to it, and files that part's notices under the
// name. The grids below edit `@days[0].choice` and `@days[0].work`, so Monday's is "0.choice" or
// "0.work". If a field of `FormDay` is renamed, this has to follow.
pub fn part_name(day: Weekday, kind: CompanyKind) -> Text {
  match kind {
    :operator => "{Int(day)}.choice"
    :contractor => "{Int(day)}.work"
  }
}

// Radio buttons are grouped by name, which keeps the arrow keys within a day.
pub view StatusGrid(edit days: Draft<FormDays>, week: Week, today: time.Date, mine: MineDates) {
  live offered = days_begun(week, today).filter(day => mine.days_in(week).has(day))

  <h2>"What was the mine doing each day?"</h2>
  <table class="week-grid">
    <GridHead week={week}/>
    <tbody>
      for choice in StatusChoice.all {
        label = choice.status?.label else "Not reported"
        meaning = choice.status?.meaning else "This never counts as idle"
        <tr>
          <th scope="row">
            <div class="titled">{label}<small class="wide-only">{meaning}</small></div>
          </th>
          for day in Weekday.all {
            <td>
              <label class="pick {marks.tone_of(Entry { status: choice.status })}">
                <input
                  type="radio"
                  name={day.name}
                  value={choice.name}
                  aria-label="{day.long}: {label}"
                  disabled={not @offered.has(day)}
                  checked={edit @days[Int(day)].choice}
                />
                match choice.status {
                  some(status) => <StatusIcon status={status}/>
                  none => <Icon name={icons.minus}/>
                }
              </label>
            </td>
          }
        </tr>
      }
    </tbody>
  </table>
  <div class="row">
    <small class="muted">"Fill the blanks as"</small>
    for status in Status.all {
      <button
        type="button"
        class="small"
        aria-label="Fill the blanks as {status.label}"
        on.click={
          for day in @offered {
            if @days[Int(day)].choice.value() is some(:not_reported) {
              @days[Int(day)].choice.set(StatusChoice.of(status))
            }
          }
        }
      >
        {status.label}
      </button>
    }
  </div>
}

pub view WorkGrid(edit days: Draft<FormDays>, week: Week, today: time.Date) {
  live begun = days_begun(week, today)

  // Otherwise a box that's cleared and ticked again could count as a change to its day.
  fn tidy(day: Weekday) {
    if @days[Int(day)].value() is some(row) { @days[Int(day)].work.set(row.entry().tidied().work) }
  }

  <hgroup>
    <h2>"What did your crews do here?"</h2>
    <p>"Tick all that apply, and leave a day empty if you weren't on site."</p>
  </hgroup>
  <table class="week-grid">
    <GridHead week={week}/>
    <tbody>
      for kind in Work.all {
        <tr>
          <th scope="row">{kind.label}</th>
          for day in Weekday.all {
            <td>
              <label class="pick {if kind.is_production { "working" } else { "maintenance" }}">
                <input
                  type="checkbox"
                  value={kind.name}
                  aria-label="{day.long}: {kind.label}"
                  disabled={not @begun.has(day)}
                  checked={edit @days[Int(day)].work}
                  on.change={tidy(day)}
                />
                <Icon name={icons.check}/>
              </label>
            </td>
          }
        </tr>
      }
    </tbody>
  </table>
}

view GridHead(week: Week) {
  <thead>
    <tr>
      <td></td>
      for day in Weekday.all { <th scope="col"><DayHeading week={week} day={day}/></th> }
    </tr>
  </thead>
}
