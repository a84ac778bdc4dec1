// The frames that go around the screens.
import avatar { Avatar }
import icons { Icon }
import router
import widgets/toasts
import widgets/tooltips
import ../../src/account
import ./sign_in { SignInAgain }
import ./unfiled { FinishFilings }

// Goes around every screen.
pub view Layout(children: view()) {
  <title>"Idle on Paper"</title>
  if Server.session_ended { <SignInAgain/> }

  // An invisible screen keeps its typing and its scroll position.
  <div class.signed-out={Server.session_ended}>children()</div>
  <toasts.ToastList/>
  <tooltips.Tooltips/>

  // The last title wins, and the screen's may be private.
  if Server.session_ended { <title>"Sign in again"</title> }
}

// Goes around the screens that need no account.
pub view Entrance(children: view()) in Layout { <main class="flow narrow">children()</main> }

// Goes around the screens that need one.
pub view Shell(children: view()) in Layout {
  live me = await Server.account.me()

  task live { await Server.follow_changes() }

  <FinishFilings/>
  <div class="shell">
    <header>
      <a class="brand" href="/"><Icon name={icons.mountain}/>"Idle on Paper"</a>
      if @me.role is not :reporter {
        <nav>
          <NavLink section="review"><Icon name={icons.list_checks}/>"Review"</NavLink>
          <NavLink section="weeks"><Icon name={icons.calendar_days}/>"Weeks"</NavLink>
          <NavLink section="visits"><Icon name={icons.hard_hat}/>"Visits"</NavLink>
          <NavLink section="register"><Icon name={icons.book_marked}/>"Register"</NavLink>
          <NavLink section="people"><Icon name={icons.users}/>"People"</NavLink>
        </nav>
      }
      <div class="row">
        <a class="who" href="/account" aria-label="Your account">
          <Avatar name={@me.name}/>
          <div class="wide-only">
            <div class="titled">{@me.name}<small>{@me.company else @me.role.label}</small></div>
          </div>
        </a>
        <button class="ghost small" on.click={Server.sign_out("/")}>"Sign out"</button>
      </div>
    </header>
    <main class="flow">children()</main>
  </div>
}

view NavLink(section: Str, children: view()) {
  <a href="/{section}" aria-current={if router.segments().first() == section { "page" }}>
    children()
  </a>
}

// An input and its label. If what's typed is refused, Stet puts the reason after the label, inside
// the div.
pub view Field(label: Str, ...input) {<div><label>{label} <input .../></label></div>}
