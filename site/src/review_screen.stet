// An inspector's first screen, which lists the weeks in which a mine and its contractors disagree.
import icons { Icon }
import extra/data_table { Query }
import ../../share/entries { added_mark }
import ../../share/findings { DayCases, Finding, Outcome, Shelf }
import ../../share/weeks { Weekday }
import ../../src/docket { CaseRow, Contractor, Totals }
import ./dates
import ./finding_marks { CaseStrip, EarlierFinding, FindingLabel, OutcomeBadge }
import ./first_steps { FirstSteps }
import ./layout { Shell }
import ./remind_button { Reminding }

view ReviewScreen(
  shelf: Shelf = :to_review,
  edit search: Text = "",
  edit sort: Text = "",
  edit page: Int = 1,
  edit page_size: Int = 25,
) at "/review" in Shell {
  live totals = await Server.docket.totals()
  live found = await Server.docket.list(shelf, Query {
    search: @search,
    sort: @sort,
    page: @page,
    page_size: @page_size,
  })

  live query = Query { search: @search, sort: @sort, page: @page, page_size: @page_size }
  live columns = [
    data_table.column("mine", "Mine"),
    data_table.column("week", "Week"),
    data_table.column("days", "Days", sortable: false),
    data_table.column("found", "Found", sortable: false, cell_class: "wrap"),
    data_table.column("contractors", "Contractors on site", sortable: false, cell_class: "wrap"),
  ]
  live table = data_table.table(
    @found.rows,
    row => "{row.mine.id} {row.week}",
    @columns,
    @query,
    default_sort: "-week",
    server_total: @found.total,
    is_loading: @found.query != @query,
    on.query: (@search, _, @sort, @page, @page_size) = value.parts(),
  )

  <title>"Review"</title>
  <header>
    <hgroup>
      <h1>"Review"</h1>
      <p>"Days on which contractors report work that the mine's own report doesn't allow for."</p>
    </hgroup>
    <a class="button wide-only" href="/findings.csv" download="findings.csv">
      <Icon name={icons.download}/>"Download all findings"
    </a>
  </header>
  if not @totals.has_reports { <FirstSteps/> }
  <TotalsRow totals={@totals}/>
  <div class="stack">
    <div class="toolbar">
      <nav class="subnav" aria-label="Lists">
        <a href="/review" aria-current={if shelf is :to_review { "page" }}>
          "To review"
        </a>
        <a href="/review?shelf=reviewed" aria-current={if shelf is :reviewed { "page" }}>
          "Reviewed"
        </a>
        <a href="/review?shelf=amended_away" aria-current={if shelf is :amended_away { "page" }}>
          "Amended away"
        </a>
      </nav>
      <data_table.Search table={@table} label="Mine, district or company"/>
    </div>
    <data_table.Table table={@table} label="Cases" empty={empty_message(shelf)}>
      view cell(row, field) {
        match field {
          "mine" => <MineCell row={row}/>
          "week" => <WeekCell row={row}/>
          "days" => <CaseStrip days={row.days}/>
          "found" => {
            <Summary week={row.days} listed={shelf.days_of(row.days)}/>
            if shelf is :to_review {
              <Reminding
                mine={row.mine}
                week={row.week}
                is_offered={
                  row.is_over
                    and row.days.any(day => day.awaits_review() and day.finding == :silent_mine)
                }
                reminded_on={row.reminded_on}
              />
            }
          }
          else => "{row.contractors.map(it => contractor_text(it, shelf.days_of(row.days))).join(", ")}"
        }
      }
    </data_table.Table>
    <data_table.Footer table={@table}/>
  </div>
}

fn contractor_text(contractor: Contractor, listed: [Weekday]) -> Text {
  Contractor { name, was_on_site, taken_back, added } = contractor
  var marks = List<Text>()
  if not taken_back.is_empty() {
    marks.push(
      if was_on_site { "taken back for {dates.days_text(taken_back)}" } else { "taken back" }
    )
  }

  if not added.is_empty() {
    marks.push(
      if added == listed { added_mark } else { "{added_mark} for {dates.days_text(added)}" }
    )
  }

  if marks.is_empty() { name } else { "{name} ({marks.join("; ")})" }
}

table empty_message(shelf: Shelf) -> Str {
  :to_review    => "Nothing is waiting for review."
  :to_visit     => "No visits are needed."
  :reviewed     => "Nothing has been reviewed yet."
  :amended_away => "No finding has been amended away before its review."
}

view TotalsRow(totals: Totals) {
  <dl class="stats totals">
    <div class.contradiction={totals.contradictions > 0}>
      <dt>"Contradicted days"</dt><dd>"{totals.contradictions}"</dd>
    </div>
    <div class.silent={totals.silent > 0}>
      <dt>"Silent days with work"</dt><dd>"{totals.silent}"</dd>
    </div>
    <div class.reopened={totals.reopened > 0}>
      <dt>"Reopened days"</dt><dd>"{totals.reopened}"</dd>
    </div>
    <div><dt>"Mines to visit"</dt><dd>"{totals.mines_to_visit}"</dd></div>
  </dl>
}

view MineCell(row: CaseRow) {
  <div class="titled">
    <a
      class="row-link"
      href="/mines/{row.mine.id}/{row.week}"
      aria-label="{row.mine.details.name}, {dates.week_text(row.week)}"
    >
      <strong>{row.mine.details.name}</strong>
    </a>
    <small>{row.mine.operator}</small>
  </div>
}

view WeekCell(row: CaseRow) {
  <div class="titled">
    <span>{dates.week_text(row.week)}</span>
    if not row.is_over { <small>"Reports aren't due yet"</small> }
  </div>
}

view Summary(week: DayCases, listed: [Weekday]) {
  days = listed.map(day => week[Int(day)])

  <div class="summary" class.settled={not days.any(day => day.awaits_review())}>
    for finding in Finding.all {
      count = days.count(day => day.finding == finding)
      if count > 0 {
        <div><FindingLabel finding={finding}/><small>{count.with_noun("day", "days")}</small></div>
      }
    }
    reopened = days.count(day => day.stage() is :reopened)
    if reopened > 0 {
      <div>
        <span class="finding reopened"><Icon name={icons.rotate_ccw}/>"Reopened"</span>
        <small>{reopened.with_noun("day", "days")}</small>
      </div>
    }
    amended = days.count(day => day.stage() is :amended_away)
    if amended > 0 {
      <div><span>"Amended away"</span><small>{amended.with_noun("day", "days")}</small></div>
    }
    for outcome in Outcome.all
        if days.any(day => day.stage() is :reviewed and day.outcome == outcome) {
      <div><OutcomeBadge outcome={outcome}/></div>
    }
    for finding in Finding.all {
      softened = listed.filter(day => week[Int(day)].earlier_finding == finding)
      if not softened.is_empty() {
        <div class="wraps">
          <EarlierFinding finding={finding}/><small>{dates.days_text(softened)}</small>
        </div>
      }
    }
  </div>
}
