// The page. Each screen is a view with an address. To add one, write it in a file of its own and
// import that file here.
import calls { CallError }
import router
import site
import ../../src/account
import ./layout { Plain }
import ./account_screen
import ./choices_screen
import ./clashes_screen
import ./demand_screen
import ./editions_screens
import ./finder_screen
import ./people_screen
import ./reset_screens
import ./review_screen
import ./saved_screen
import ./sign_in { SignInForm }
import ./table_screen

// The page's settings, which an ordinary app leaves as they are.
const config = site.Config {}

view SignIn() at "/sign-in" in Plain {
  live viewer = await Server.account.viewer()

  // Signing in loads this address again.
  task leave {
    if @viewer is not none { router.replace("/") }
  }

  <title>"Sign in"</title>
  if @viewer is none { <SignInForm/> }
}

// This takes a screen's place if there's no such address, or if a query that the screen awaits is
// refused.
view ErrorPage(error: CallError) at else in Plain {
  // If a session has just ended, the layout is already offering a sign-in.
  if error.kind is :signed_out and not Server.session_ended {
    <SignInForm/>
  } else {
    <h1>{error.message}</h1>
    <a href="/">"Go to the front page"</a>
  }
}
