// The marks that say what was found on a day, and how far its review has got.
import icons { Icon }
import ../../share/findings { DayCase, DayCases, Finding, Outcome }
import ../../share/weeks { Weekday }

pub view FindingLabel(finding: Finding) {
  <span
    class="finding"
    class.contradiction={finding.is_contradiction}
    class.silent={not finding.is_contradiction}
  >
    <Icon name={if finding.is_contradiction { icons.triangle_alert } else { icons.volume_x }}/>
    {finding.label}
  </span>
}

pub view EarlierFinding(finding: Finding) {
  <span class="earlier contradiction">
    <Icon name={icons.history}/>"Earlier finding: {finding.label}"
  </span>
}

pub view OutcomeBadge(outcome: Outcome) {
  <span class="badge {if outcome is :needs_visit { "primary" } else { "success" }}">
    {outcome.label}
  </span>
}

// A visit is still needed while its day is reopened, so that shows both.
pub view StageBadges(day: DayCase) {
  match day.stage() {
    :quiet => {}
    :open => <span class="badge">"To review"</span>
    :amended_away => <span class="badge">"Amended away"</span>
    :reopened => {
      <span class="badge reopened"><Icon name={icons.rotate_ccw}/>"Reopened"</span>
      if day.needs_visit() { <OutcomeBadge outcome={:needs_visit}/> }
    }
    :reviewed => {
      if day.outcome is some(outcome) { <OutcomeBadge outcome={outcome}/> }
    }
  }
}

// Only a day that's waiting for review gets a strong color.
pub fn tone_of(day: DayCase) -> Literal {
  if not day.awaits_review() {
    return if day.stage() is :quiet { "quiet" } else { "settled" }
  }

  finding = day.finding else return "reopened"
  if finding.is_contradiction { "contradiction" } else { "silent" }
}

// Says all that a day's color stands for.
pub fn describe(day: DayCase) -> Text {
  found = day.finding?.label else "Nothing found"
  match day.stage() {
    :quiet | :open => "{found}"
    :reopened => "{found}, reopened"
    :amended_away => "Amended away"
    :reviewed => "{found}, {(day.outcome?.label else "").lower_ascii()}"
  }
}

pub view CaseStrip(days: DayCases) {
  <ol class="case-strip">
    for day in Weekday.all {
      found = days[Int(day)]
      description = "{day.long}: {describe(found)}"
      <li class={tone_of(found)} data-tip={description}>
        <span aria-hidden="true">{day.short[..2]}</span>
        if found.stage() is not :quiet { <span class="sr-only">{description}</span> }
      </li>
    }
  </ol>
}
