// Every version, review and reminder in one mine's week, newest first.
import locale
import ../../src/reminders { RecordedReminder }
import ../../src/reports { FiledVersion }
import ../../src/reviews { CaseFile, RecordedReview }
import ./dates
import ./finding_marks { OutcomeBadge }
import ./version_entry { VersionEntry }

type Step =
  | filed(company: Text, version: FiledVersion)
  | reviewed(RecordedReview)
  | reminded(RecordedReminder)

fn Step.at(self) -> Moment {
  match self {
    :filed(_, version) => version.at
    :reviewed(review) => review.at
    :reminded(reminder) => reminder.at
  }
}

fn steps_in(file: CaseFile) -> List<Step> {
  var steps = List<Step>()
  for report in file.accounts {
    for version in report.versions { steps.push(:filed(report.company, version)) }
  }

  for review in file.reviews { steps.push(:reviewed(review)) }
  for reminder in file.reminders { steps.push(:reminded(reminder)) }
  steps.sorted_by(step => step.at()).reversed()
}

pub view CaseHistory(file: CaseFile) {
  if file.accounts.is_empty() { <p class="muted">"Nobody has reported on this week."</p> }
  <ol class="history">
    for i, step in steps_in(file) key i {
      match step {
        :filed(company, version) => <VersionEntry version={version} company={company}/>
        :reviewed(review) => <ReviewEntry review={review}/>
        :reminded(reminder) => <ReminderEntry reminder={reminder}/>
      }
    }
  </ol>
}

view ReviewEntry(review: RecordedReview) {
  <li class="review">
    <div class="titled">
      <strong>"Review of {dates.days_text(review.days)}"</strong>
      <small>"{review.inspector}, {locale.date_time(review.at)}"</small>
    </div>
    <div><OutcomeBadge outcome={review.outcome}/></div>
    <blockquote>{review.remarks}</blockquote>
  </li>
}

view ReminderEntry(reminder: RecordedReminder) {
  <li>
    <div class="titled">
      <strong>"Reminder for {dates.days_text(reminder.days)}"</strong>
      <small>"{reminder.inspector}, {locale.date_time(reminder.at)}"</small>
    </div>
  </li>
}
