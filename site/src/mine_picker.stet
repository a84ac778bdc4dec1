// Finds a mine by its name or district, and opens its report.
import router
import text_search
import widgets/combobox { Combobox }
import widgets/dialog { Dialog }
import ../../share/weeks { Week }
import ../../src/check_in { MineChoice }
import ./dates

pub view MinePicker(mines: [MineChoice], week: Week, on.close) {
  var typed = ""
  live matches = mines.filter(mine => text_search.contains("{mine.name} {mine.district}", @typed))

  <Dialog aria-label="Choose a mine" on.close={on.close()}>
    <div class="stack">
      <hgroup><h2>"Choose a mine"</h2><p>{dates.week_text(week)}</p></hgroup>
      <Combobox
        aria-label="Mine or district"
        placeholder="Mine or district"
        mode={:always_open}
        no_options="No mine matches. Ask the inspectorate to register it."
        text={@typed}
        options={@matches}
        on.input={@typed = value}
        on.pick={router.push("/reports/{week}/{value.id}")}
      >
        view row(mine) {
          <div class="titled">
            <span>{mine.name}</span>
            <small>{mine.district}</small>
            if dates.limits_text(mine.dates, week) is some(limits) {
              <small class="limits">{limits}</small>
            }
          </div>
        }
      </Combobox>
      <button on.click={on.close()}>"Cancel"</button>
    </div>
  </Dialog>
}
