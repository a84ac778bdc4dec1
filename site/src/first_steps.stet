// What an inspector sees until the first report comes in.

pub view FirstSteps() {
  <section class="card stack">
    <h2>"No reports have come in yet"</h2>
    <ol>
      <li>
        <a href="/register/companies">"Register the companies"</a>
        " that operate mines or work at them."
      </li>
      <li><a href="/register">"Register each mine"</a> ", with its operator."</li>
      <li>
        <a href="/people">"Invite someone"</a> " from each company to file its weekly reports."
      </li>
    </ol>
  </section>
}
