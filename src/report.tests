// Compares a report with a plain model, which copies what it says at each sign-off.
import ../share/entries { Entry, Work }

type DayIndex = Int where 0 <= it <= 1
type Kind = Int where 0 <= it <= 2
type Step = toggle(DayIndex, Kind) | sign_off

test "work is marked just when some sign-off left it out" (steps: List<Step>) {
  var report = Report {}, signed = List<Entries>()
  for step in steps {
    var days = report.entries()
    :toggle(day, kind) = step else {
      signed.push(days)
      continue
    }

    (was, toggled) = (copy days[day].work, Work.all[kind])
    days[day] = Entry { work: Work.all.filter(it => was.has(it) != (it == toggled)) }
    report = report.with_version(Version {
      entries: days,
      note: "",
      author_id: "",
      at: Moment.epoch(),
      sign_offs_before: signed.size,
    })
  }

  for number, covered in signed { expect report.entries_at_sign_off(number) == covered }
  for day in 0..7 {
    left_out =
      report.entries()[day].work.filter(kind => signed.any(it => not it[day].work.has(kind)))
    expect report.added_after_sign_off()[day].work == left_out
  }
}

expect Entry { work: [:drilling, :hauling, :pumping] }.describe(added: [:hauling])
  == "Drilling, hauling (added after sign-off), pumping"
