// Lays a mine's account of a day beside its contractors', and says what's wrong, if anything.
import ../share/entries { Entry, Status }
import ../share/findings { Finding }

// `said` has what each company that reported on one mine said about one day.
pub fn compare(said: [Entry]) -> Finding? {
  spec mine_spoke = any entry in said { entry.status is not none }
  spec work_was_done = any entry in said { not entry.work.is_empty() }
  spec production_was_done = any entry in said {
    any kind in entry.work { kind.is_production }
  }

  spec said_idle = any entry in said { entry.status == :idle }
  spec said_maintenance = any entry in said { entry.status == :maintenance }

  // No mine is accused of what it didn't say, so a missing report never counts as idle.
  claim if result == :work_while_idle { said_idle and work_was_done }
  claim if result == :production_in_maintenance { said_maintenance and production_was_done }
  claim (result == :silent_mine) == (work_was_done and not mine_spoke)

  // Work only goes unlisted if the mine's own report allows for it.
  claim if work_was_done and result is none {
    any entry in said {
      entry.status == :working or (entry.status == :maintenance and not production_was_done)
    }
  }

  if said.all(entry => entry.work.is_empty()) { return none }
  declared = said.first_where(entry => entry.status is not none)?.status
  judge_work(declared, is_production: said.any(entry => entry.work.any(kind => kind.is_production)))
}

table judge_work(declared: Status?, is_production: Bool) -> Finding? {
  none               | _     => :silent_mine
  some(:idle)        | _     => :work_while_idle
  some(:maintenance) | true  => :production_in_maintenance
  some(:maintenance) | false => none
  some(:working)     | _     => none
}
