// The page. Each screen is a view with an address. To add one, write it in a file of its own and
// import that file here.
import calls { CallError }
import site
import ./layout { Layout }
import ./account_screen
import ./board_screen
import ./child_screen
import ./children_screen
import ./event_screen
import ./events_screen
import ./order_screen
import ./people_screen
import ./reset_screens
import ./set_up_screen
import ./sign_in { SignInForm }
import ./turns_screen

// The page's settings, which an ordinary app leaves as they are.
const config = site.Config {}

// This takes a screen's place if there's no such address, or if a query that the screen awaits is
// refused.
view ErrorPage(error: CallError) at else in Layout {
  <main class="flow narrow">
    <p class="centered masthead">"Everyone Counts Field Day"</p>
    // If a session has just ended, the layout is already offering a sign-in.
    if error.kind is :signed_out and not Server.session_ended {
      <SignInForm/>
    } else {
      <h1 class="centered">{error.message}</h1>
    }
    <p class="centered"><a href="/">"Go to the scoreboard"</a></p>
  </main>
}
