// The marks that say what was found on a day, and how far its review has got.
import icons { Icon }
import ../../share/findings { DayCase, Finding, Outcome }

pub view FindingLabel(finding: Finding) {
  <span
    class="finding"
    class.contradiction={finding.is_contradiction}
    class.silent={not finding.is_contradiction}
  >
    <Icon name={if finding.is_contradiction { icons.triangle_alert } else { icons.volume_x }}/>
    {finding.label}
  </span>
}

pub view OutcomeBadge(outcome: Outcome) {
  <span class="badge {if outcome is :needs_visit { "primary" } else { "success" }}">
    {outcome.label}
  </span>
}

// A visit is still needed while its day is reopened, so that shows both.
pub view StageBadges(day: DayCase) {
  match day.stage() {
    :quiet => {}
    :open => <span class="badge">"To review"</span>
    :amended_away => <span class="badge">"Amended away"</span>
    :reopened => {
      <span class="badge reopened"><Icon name={icons.rotate_ccw}/>"Reopened"</span>
      if day.needs_visit() { <OutcomeBadge outcome={:needs_visit}/> }
    }
    :reviewed => {
      if day.outcome is some(outcome) { <OutcomeBadge outcome={outcome}/> }
    }
  }
}

// Only a day that's waiting for review gets a strong color.
pub fn tone_of(day: DayCase) -> Literal {
  if not day.awaits_review() {
    return if day.stage() is :quiet { "quiet" } else { "settled" }
  }

  finding = day.finding else return "reopened"
  if finding.is_contradiction { "contradiction" } else { "silent" }
}
