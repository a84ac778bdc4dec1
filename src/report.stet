// One company's report on one mine for one week, as it's saved.
import ../share/entries { Entries, Entry, Note }
import ../share/weeks { Week, Weekday }

// The week, the mine's id and the company's id.
pub type ReportKey = (Week, Text, Text)

// `sign_offs_before` is how many times the company had signed off the week when this was filed.
pub data Version {
  entries: Entries,
  note: Note,
  author_id: Text,
  at: Moment,
  sign_offs_before: Int = 0,
}

// The original comes first, and the version that stands comes last.
pub data Report { versions: List<Version> = [] }

pub fn Report.entries(self) -> Entries {
  claim if @versions.is_empty() {
    result.all(entry => entry.is_blank())
  } else {
    result == @versions[@versions.size - 1].entries
  }

  @versions.last()?.entries else entries.blank_week()
}

// What it said when the company signed off the week, having done so `number` times before.
pub fn Report.entries_at_sign_off(self, number: Int) -> Entries {
  @versions.last_where(it => it.sign_offs_before <= number)?.entries else entries.blank_week()
}

// Each day's work that it reports now, and that some sign-off left out. Sign-offs with no version
// between them covered the same, so it's enough to look at the last one before each version.
pub fn Report.added_after_sign_off(self) -> Entries {
  covered = @versions
    .filter(version => version.sign_offs_before > 0)
    .map(version => @entries_at_sign_off(version.sign_offs_before - 1))
  if covered.is_empty() { return entries.blank_week() }
  latest = @entries()
  List.filled_by(7, day => Entry {
    work: latest[day].work.filter(kind => covered.any(days => not days[day].work.has(kind))),
  })
}

// The days on which it has reported work, and now reports none.
pub fn Report.days_taken_back(self) -> List<Weekday> {
  latest = @entries()
  Weekday.all.filter(day => {
    latest[Int(day)].work.is_empty()
      and @versions.any(version => not version.entries[Int(day)].work.is_empty())
  })
}

pub fn Report.with_version(self, version: Version) -> Report {
  claim result.versions == @versions + [version]
  claim identical(result.entries(), version.entries)

  // It doesn't change what any sign-off before it covered.
  claim every number: Int {
    if number < version.sign_offs_before {
      result.entries_at_sign_off(number) == @entries_at_sign_off(number)
    }
  }

  Report { versions: @versions + [copy version] }
}
