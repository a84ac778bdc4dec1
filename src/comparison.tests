import ../share/entries { Work }

const idle = Entry { status: :idle }
const maintenance = Entry { status: :maintenance }

test "production contradicts any status but working" {
  work = Entry { work: [each(Work.drilling, :blasting, :excavating, :hauling, :processing)] }
  expect compare([idle, work]) == :work_while_idle
  expect compare([work, maintenance]) == :production_in_maintenance
  expect compare([Entry { status: :working }, work]) is none
}

test "upkeep only contradicts idle" {
  work = Entry { work: [each(Work.repairs, :pumping, :surveying)] }
  expect compare([work, idle]) == :work_while_idle
  expect compare([maintenance, work]) is none
}

test "one contractor's upkeep doesn't hide another's production" {
  said = [Entry { work: [:repairs] }, maintenance, Entry { work: [:pumping, :hauling] }]
  expect compare(said) == :production_in_maintenance
}

test "a missing report or a blank day makes a mine silent, and not idle" {
  expect compare([Entry { work: [:hauling] }]) == :silent_mine
  expect compare([Entry {}, Entry { work: [:repairs] }]) == :silent_mine
}

test "there's nothing to find unless a contractor reported work" {
  expect compare([]) is none
  expect compare([Entry {}, each(idle, maintenance, Entry {})]) is none
}
