// The small marks that stand for what a company said about a day.
import icons { Icon }
import ../../share/entries { Entries, Entry, Status }
import ../../share/register { CompanyKind }
import ../../share/weeks { Weekday }

pub view StatusIcon(status: Status) {
  match status {
    :working => <Icon name={icons.pickaxe}/>
    :maintenance => <Icon name={icons.wrench}/>
    :idle => <Icon name={icons.circle_pause}/>
  }
}

// A blank is an empty outline, so that it can't be mistaken for idle.
pub view EntryMark(entry: Entry) {
  <span class="mark {tone_of(entry)}" aria-hidden="true">
    if entry.status is some(status) {
      <StatusIcon status={status}/>
      <span class="words">{status.word}</span>
    } else if entry.work is [first, ..] {
      <Icon name={if entry.work.any(it => it.is_production) { icons.truck } else { icons.wrench }}/>
      <span class="words">
        {first.label}
        if entry.work.size > 1 { " +{entry.work.size - 1}" }
      </span>
    }
  </span>
}

pub fn tone_of(entry: Entry) -> Literal {
  match entry.status {
    some(:working) => "working"
    some(:maintenance) => "maintenance"
    some(:idle) => "idle"
    none if entry.work.is_empty() => "blank"
    none if entry.work.any(it => it.is_production) => "working"
    none => "maintenance"
  }
}

pub view WeekStrip(days: Entries) {
  <ol class="strip">
    for day in Weekday.all {
      entry = days[Int(day)]
      description = "{day.long}: {entry.describe()}"
      <li data-tip={description}>
        <span class="sr-only">{description}</span>
        <small aria-hidden="true">{day.short}</small>
        <EntryMark entry={entry}/>
      </li>
    }
  </ol>
}

// Says what the marks of one kind of company mean.
pub view Legend(kind: CompanyKind) {
  <ul class="legend">
    match kind {
      :operator => {
        for status in Status.all {
          <li><EntryMark entry={Entry { status }}/>{status.label}</li>
        }
        <li><EntryMark entry={Entry {}}/>"Not reported"</li>
      }
      :contractor => {
        <li><EntryMark entry={Entry { work: [:hauling] }}/>"Production"</li>
        <li><EntryMark entry={Entry { work: [:repairs] }}/>"Upkeep"</li>
      }
    }
  </ul>
}
