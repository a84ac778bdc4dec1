// One contractor's weeks, with every sign-off that each has had.
import ../../share/weeks { Week }
import ../../src/contractors { ContractorWeek }
import ./dates
import ./layout { Shell }
import ./sign_off_marks { SignOffHistory, StandingLabel, first_number }

view ContractorScreen(
  id: Text,
  from: Week? = none,
  before: Int? = none,
) at "/contractors/{id}" in Shell {
  live record = await Server.contractors.one(id, from, before)

  <title>{@record.company.name}</title>
  <header>
    <hgroup>
      <h1>{@record.company.name}</h1>
      <p>"Contractor · {dates.asked_text(@record.company.dates)}"</p>
    </hgroup>
  </header>
  if @record.weeks.is_empty() {
    <p class="empty">"No week has been asked for, reported on or signed off."</p>
  }
  for shown in @record.weeks { <WeekCard id={id} shown={shown}/> }
  <nav class="row" aria-label="Weeks">
    if from is not none { <a href="/contractors/{id}">"Latest weeks"</a> }
    if @record.earlier is some(week) {
      <a class="end" href="/contractors/{id}?from={week}">"Earlier weeks"</a>
    }
  </nav>
}

view WeekCard(id: Str, shown: ContractorWeek) {
  <section class="card week-card">
    <header>
      <h2>{dates.week_text(shown.week)}</h2><StandingLabel status={shown.status}/>
    </header>
    if not shown.mines.is_empty() {
      <div class="row">
        <span class="muted">"Reported on"</span>
        for mine in shown.mines { <a href="/mines/{mine.id}/{shown.week}">{mine.name}</a> }
      </div>
    }
    if not shown.sign_offs.is_empty() {
      <SignOffHistory
        sign_offs={shown.sign_offs}
        earlier="/contractors/{id}?from={shown.week}&before={first_number(shown.sign_offs)}"
      />
    }
  </section>
}
