// The page. Each screen is a view with an address, in one of the files that's imported here.
import calls { CallError }
import router
import ../../src/account
import ./layout { Layout, Welcome }
import ./account_screen
import ./contests_screen
import ./driver_at_scale_screen
import ./drivers_screen
import ./log_screen
import ./people_screen
import ./record_screens
import ./reset_screens
import ./rules_editor
import ./rules_screen
import ./scale_screen
import ./shell { Shell }
import ./sign_in { SignInForm }

// Sends each person to the screen that they use most.
view Home() at "/" in Shell {
  live me = await Server.account.me()

  task go_on {
    router.replace(if @me.role is :driver { "/record" } else { "/scale" })
  }
}

// This takes a screen's place if there's no such address, or if a query that the screen awaits is
// refused.
view ErrorPage(error: CallError) at else in Layout {
  <Welcome>
    // If a session has just ended, the layout is already offering a sign-in.
    if error.kind is :signed_out and not Server.session_ended {
      <SignInForm/>
      <p class="muted">"Drivers: ask the clerk at the scale for a sign-in to see your record."</p>
    } else {
      <h1>{error.message}</h1>
      <a href="/">"Back to the start"</a>
    }
  </Welcome>
}
