// What the mine and its contractors each say about every day of a week.
import ../../share/entries { Entry }
import ../../share/weeks { Week, Weekday }
import ../../src/reviews { CompanyReport, CaseFile }
import ./dates { DayHeading }
import ./finding_marks { EarlierFinding, FindingLabel, StageBadges }
import ./marks { StatusIcon }

// Each day that can be reviewed has a box for the form around this. `ticked` goes from Monday on.
pub view SideBySide(file: CaseFile, week: Week, edit ticked: List<Bool>) {
  live declared =
    file.accounts.first_where(it => it.kind is :operator)?.entries else entries.blank_week()

  <table class="side-by-side">
    <thead>
      <tr>
        <th scope="col">"Day"</th>
        <th scope="col">"The mine says"</th>
        <th scope="col">"Contractors say"</th>
        <th scope="col">"Finding"</th>
      </tr>
    </thead>
    <tbody>
      for day in Weekday.all {
        found = file.days[Int(day)]
        <tr class={finding_marks.tone_of(found)}>
          <th scope="row">
            <label>
              if file.conflict is none and found.stage() is not :quiet {
                <input
                  type="checkbox"
                  name="days"
                  value={day.name}
                  aria-label="Review {day.long}"
                  checked={edit @ticked[Int(day)]}
                />
              }
              <DayHeading week={week} day={day}/>
            </label>
          </th>
          <td><Declared entry={@declared[Int(day)]}/></td>
          <td><WorkDone reports={file.accounts} day={day}/></td>
          <td>
            <div class="verdict">
              if found.finding is some(finding) { <FindingLabel finding={finding}/> }
              <StageBadges day={found}/>
              if found.earlier_finding is some(finding) { <EarlierFinding finding={finding}/> }
            </div>
          </td>
        </tr>
      }
    </tbody>
  </table>
}

view Declared(entry: Entry) {
  if entry.status is some(status) {
    <span class="mark {status.name}"><StatusIcon status={status}/>{status.label}</span>
  } else {
    <span class="mark blank">"Not reported"</span>
  }
}

view WorkDone(reports: [CompanyReport], day: Weekday) {
  for report in reports if not report.entries[Int(day)].work.is_empty() {
    added = report.added_after_sign_off[Int(day)].work
    <div class="titled">
      <span class.added={not added.is_empty()}>
        {report.entries[Int(day)].describe(added: added)}
      </span>
      <small>{report.company}</small>
    </div>
  }
}
