// The mines that need a visit, to print and take along.
import icons { Icon }
import locale
import ../../src/visits { Request, Visit }
import ./dates
import ./layout { Shell }

view VisitsScreen() at "/visits" in Shell {
  live needed = await Server.visits.list()

  <title>"Visits"</title>
  <header>
    <hgroup>
      <h1>"Visits"</h1>
      <p>
        "The mine that has waited longest comes first. It stays here until you record the visit or an explanation."
      </p>
    </hgroup>
    if not @needed.is_empty() {
      <button class="screen-only" on.click={Window.print()}>
        <Icon name={icons.printer}/>"Print"
      </button>
    }
  </header>
  if @needed.is_empty() { <p class="empty">"No visits are needed."</p> }
  for visit in @needed key visit.mine.id { <VisitCard visit={visit}/> }
}

view VisitCard(visit: Visit) {
  live mine = visit.mine

  <section class="card visit">
    <hgroup>
      <h2><a href="/mines/{@mine.id}">{@mine.details.name}</a></h2>
      <p>
        "{@mine.operator} · {@mine.details.district} · Waiting since {locale.moment_date(visit.since)}"
      </p>
    </hgroup>
    <ul class="list">
      for request in visit.requests key (request.week, request.review.number) {
        <RequestRow request={request} mine_id={@mine.id}/>
      }
    </ul>
  </section>
}

view RequestRow(request: Request, mine_id: Str) {
  <li>
    <div class="request">
      <div class="row">
        <strong>"{dates.days_text(request.days)} of {dates.week_text(request.week)}"</strong>
        if request.is_reopened { <span class="badge reopened">"Amended since"</span> }
      </div>
      <blockquote>{request.review.remarks}</blockquote>
      <small>
        "Asked for by {request.review.inspector} on {locale.moment_date(request.review.at)}."
        if not request.contractors.is_empty() { " On site: {request.contractors.join(", ")}." }
      </small>
    </div>
    <a class="button small screen-only" href="/mines/{mine_id}/{request.week}?for_visit=true">
      "Record the visit"
    </a>
  </li>
}
