// The mines that need a visit, and why.
import server/backend { Staff }
import ../share/findings { Shelf }
import ../share/weeks { Week, Weekday }
import ./access
import ./case { CaseKey }
import ./docket
import ./mines { ListedMine }
import ./reviews { RecordedReview }
import ./state { State }

// `days` are those for which `review` is still the latest. An earlier one may have asked too, so
// they've needed a visit `since` then.
pub data Request {
  week: Week,
  review: RecordedReview,
  days: List<Weekday>,
  since: Moment,
  contractors: List<Text>,
  is_reopened: Bool,
}

pub data Visit { mine: ListedMine, since: Moment, requests: List<Request> }

// The mine that has waited longest comes first, as does its oldest request.
export query list(staff: Staff, db: State) -> List<Visit> {
  claim succeeds and every key in access.cases_on(staff, db, :to_visit) {
    any visit in result { visit.mine.id == key.1 }
  }

  var by_mine = Map<Text, List<Request>>()
  keys = access.cases_on(staff, db, :to_visit)
  for done, key in keys {
    invariant every earlier in keys[..done] { by_mine.has(earlier.1) }

    by_mine.get_or_insert(key.1, []).append(requests_in(staff, db, key))
  }

  by_mine
    .map((id, requests) => Visit {
      mine: mines.get(db, id),
      since: requests.map(it => it.since).min() else panic("a review put it on this list"),
      requests: requests.sorted_by(it => it.review.at),
    })
    .sorted_by(visit => visit.since)
}

fn requests_in(staff: Staff, db: State, key: CaseKey) -> List<Request> {
  (saved, recorded) = (access.case_of(staff, db, key), reviews.recorded(staff, db, key))
  var unclaimed = Shelf.to_visit.days_of(saved.days), requests = List<Request>()
  for review in reverse recorded {
    days = unclaimed.filter(day => review.days.has(day))
    if days.is_empty() { continue }
    unclaimed.retain(day => not days.has(day))
    requests.push(Request {
      week: key.0,
      review,
      since: days.map(day => needed_since(recorded, day)).min() else panic("it has a day"),
      contractors: docket.contractors_on(staff, db, key, days)
        .filter(it => it.was_on_site)
        .map(it => it.name),
      is_reopened: days.any(day => saved.days[Int(day)].is_reopened),
      days,
    })
  }

  requests
}

// Asking again, as after an amendment, doesn't start the wait over.
fn needed_since(recorded: [RecordedReview], day: Weekday) -> Moment {
  of_day = recorded.filter(review => review.days.has(day))
  answered_at = of_day.find_last_where(review => review.outcome is not :needs_visit) else -1
  of_day[answered_at + 1].at
}
