// The top of the register's two screens.
import router

pub view RegisterHeader(children: view()) {
  live is_companies = router.segments().last() == "companies"

  <header>
    <hgroup>
      <h1>"Register"</h1>
      <p>"The mines that you oversee, and the companies that report on them."</p>
    </hgroup>
    children()
  </header>
  <nav class="subnav" aria-label="Register">
    <a href="/register" aria-current={if not @is_companies { "page" }}>
      "Mines"
    </a>
    <a href="/register/companies" aria-current={if @is_companies { "page" }}>
      "Companies"
    </a>
  </nav>
}
