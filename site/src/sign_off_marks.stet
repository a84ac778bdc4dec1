// How a contractor's week stands, and the sign-offs that it has had.
import ../../share/weeks { Weekday }
import ../../src/sign_offs { MineWork, RecordedSignOff }
import ../../src/standings { WeekStatus }
import ../../src/waiting { Awaited }
import ./version_entry

pub view StandingLabel(status: WeekStatus) {
  <span class="status" class.success={status.standing.is_signed_off} class.warning={status.is_due}>
    {status.standing.label}
  </span>
}

pub view WaitingOn(contractors: [Awaited]) {
  <span class="waiting">
    "Waiting on "
    for i, contractor in contractors {
      if i > 0 { ", " }
      <a href="/contractors/{contractor.id}">{contractor.name}</a>
    }
  </span>
}

// This spells out each kind of work, since a strip of icons wouldn't show all that's signed for.
pub view WorkAtMines(work: [MineWork]) {
  for at in work {
    <div class="mine-work">
      <strong>{at.mine}</strong>
      <ul class="changes">
        for day in Weekday.all if not at.entries[Int(day)].is_blank() {
          <li>"{day.long}: {at.entries[Int(day)].describe()}"</li>
        }
      </ul>
    </div>
  }
}

// The newest comes first. `earlier` is the address of those before, if there are any.
pub view SignOffHistory(sign_offs: [RecordedSignOff], earlier: Href) {
  <ol class="history">
    for it in sign_offs.reversed() {
      <li>
        <div class="titled">
          <strong>"Sign-off {it.number + 1}"</strong>
          <small>{version_entry.byline(it.signer, it.email, it.at)}</small>
        </div>
        if it.work.is_empty() { <div class="mine-work">"No work at any mine"</div> }
        <WorkAtMines work={it.work}/>
      </li>
    }
  </ol>
  if first_number(sign_offs) > 0 { <a href={earlier}>"Earlier sign-offs"</a> }
}

pub fn first_number(sign_offs: [RecordedSignOff]) -> Int { sign_offs.first()?.number else 0 }
