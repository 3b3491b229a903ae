// The page. Each screen is a view with an address. To add one, write it in a file of its own and
// import that file here.
import calls { CallError }
import site
import ./account_screen
import ./apartment_screen
import ./apartments_screen
import ./contests_screen
import ./home_screen
import ./hours_screen
import ./layout { Layout }
import ./move_out_screen
import ./now { BrowserClock, DeviceClock }
import ./people_screen
import ./reset_screens
import ./settings_screen
import ./sign_in { SignInForm }
import ./wall_screen

with DeviceClock = BrowserClock {}

// The page's settings, which an ordinary app leaves as they are.
const config = site.Config {}

// This takes a screen's place if there's no such address, or if a query that the screen awaits is
// refused.
view ErrorPage(error: CallError) at else in Layout {
  <div class="stack doorstep">
    // If a session has just ended, the layout is already offering a sign-in.
    if error.kind is :signed_out and not Server.session_ended {
      <SignInForm/>
    } else {
      <h1>{error.message}</h1>
      <a href="/">"Back to the start"</a>
    }
  </div>
}
