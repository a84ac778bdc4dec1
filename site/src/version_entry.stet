// One version of a report, as a step in a history.
import locale
import ../../share/entries
import ../../src/reports { FiledVersion }
import ./marks { WeekStrip }

pub fn byline(name: Str, email: Str?, at: Moment) -> Text {
  address = email.map(it => " ({it})") else ""
  "{name}{address}, {locale.date_time(at)}"
}

pub view VersionEntry(version: FiledVersion, company: Str? = none) {
  live title = if version.number == 1 { "Original report" } else { "Version {version.number}" }

  <li>
    <div class="titled">
      <strong>
        if company is some(name) { "{name}: {@title.lower_ascii()}" } else { "{@title}" }
      </strong>
      <small>{byline(version.author, version.email, version.at)}</small>
    </div>
    <WeekStrip days={version.entries}/>
    <ul class="changes">
      for day in entries.changed_days(version.was, version.entries) {
        (was, now) = (version.was[Int(day)], version.entries[Int(day)])
        if version.number > 1 {
          <li>"{day.long}: " <del>{was.describe()}</del> " → {now.describe()}"</li>
        } else if now.status is none {
          // The strip has an icon for each status, but not for each kind of work.
          <li>"{day.long}: {now.describe()}"</li>
        }
      }
    </ul>
    if not version.note.is_blank() { <blockquote>{version.note}</blockquote> }
  </li>
}
