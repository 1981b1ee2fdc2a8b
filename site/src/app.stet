// The page. Each screen is a view with an address. To add one, write it in a file of its own and
// import that file here.
import calls { CallError }
import router
import site
import ../../src/account
import ./layout { Layout, Shell }
import ./account_screen
import ./board_screen
import ./corrections_screen
import ./example_screen
import ./lines_screen
import ./machines_screen
import ./people_screen
import ./reset_screens
import ./set_up_screen
import ./sign_in { SignInForm }

// The page's settings.
const config = site.Config {}

// Each person starts where their work is.
view Home() at "/" in Shell {
  live is_supervisor = await Server.account.is_supervisor()

  task go_on {
    router.replace(if @is_supervisor { "/lines" } else { "/machines" })
  }
}

// This takes a screen's place if there's no such address, or if a query that the screen awaits is
// refused.
view ErrorPage(error: CallError) at else in Layout {
  <main class="flow narrow">
    // If a session has just ended, the layout is already offering a sign-in.
    if error.kind is :signed_out and not Server.session_ended {
      <SignInForm/>
    } else {
      <h1>{error.message}</h1>
      <a href="/">"Back to the start"</a>
    }
  </main>
}
