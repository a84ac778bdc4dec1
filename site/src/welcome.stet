// What a visitor sees.
import ../../share/entries { Entry, Status }
import ./marks { EntryMark }
import ./sign_in { SignInForm }

pub view Welcome() {
  <main class="welcome">
    <div class="stack pitch">
      <h1>"Idle on Paper"</h1>
      <p>"The mine inspectorate's weekly check-in."</p>
      <p class="muted">
        "Operators say what each mine was doing, and contractors say where they worked. Only inspectors see both."
      </p>
      <figure aria-hidden="true">
        <small><span>"Mine"</span><span>"Contractor"</span></small>
        <SampleDay status={:working} has_work={true}/>
        <SampleDay status={:working} has_work={true}/>
        <SampleDay status={:maintenance} has_work={false}/>
        <SampleDay status={:idle} has_work={true}/>
        <SampleDay status={:idle} has_work={false}/>
      </figure>
    </div>
    <SignInForm/>
  </main>
}

view SampleDay(status: Status, has_work: Bool) {
  <div class="both-sides {if status is :idle and has_work { "contradiction" } else { "quiet" }}">
    <EntryMark entry={Entry { status }}/>
    if has_work { <EntryMark entry={Entry { work: [:hauling] }}/> }
  </div>
}
