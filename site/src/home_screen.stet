// Where everyone lands after signing in.
import icons { Icon }
import ../../src/account
import ./layout { Shell }

view Home() at "/" in Shell {
  live me = await Server.account.me()

  if @me.role is :reporter and @me.company is none {
    <div class="empty">
      <Icon name={icons.hourglass}/>
      <h1>"Your account isn't linked to a company yet"</h1>
      <p>
        "Tell the inspectorate which company you report for. This screen opens by itself once they've linked you."
      </p>
    </div>
  }
}
