// Where everyone lands after signing in. It sends each person on to their own first screen.
import icons { Icon }
import router
import ../../src/account
import ./layout { Shell }

view Home() at "/" in Shell {
  live me = await Server.account.me()

  task move_on {
    restart on @me

    if @me.role is not :reporter { router.replace("/review") }
    if @me.company is not none { router.replace("/reports") }
  }

  if @me.role is :reporter and @me.company is none {
    <div class="empty">
      <Icon name={icons.hourglass}/>
      <h1>"Your account isn't linked to a company yet"</h1>
      <p>
        "Tell the inspectorate which company you report for. This screen opens by itself once they've linked you."
      </p>
    </div>
  }
}
