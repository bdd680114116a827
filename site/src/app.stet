// The page. Each screen is a view with an address, in one of the files that's imported here.
import calls { CallError }
import site
import ./layout { Layout }
import ./account_screen
import ./build_screen
import ./drive_screen
import ./home_screen
import ./notes_screen
import ./people_screen
import ./rally_screen
import ./replay_screen
import ./reset_screens
import ./stage_screen
import ./unsaved_work
import ./welcome { Welcome }

// The page's settings, which an ordinary app leaves as they are.
const config = site.Config {}

// Any other way of signing out would leave unsaved roads on the device.
claim never uses Server.sign_out except [unsaved_work.sign_out]

// This takes a screen's place if there's no such address, or if a query that the screen awaits is
// refused.
view ErrorPage(error: CallError) at else in Layout {
  // If a session has just ended, the layout is already offering a sign-in.
  if error.kind is :signed_out and not Server.session_ended {
    <Welcome/>
  } else {
    <main class="flow narrow">
      <h1>{error.message}</h1>
      <a href="/">"Go to the rallies"</a>
    </main>
  }
}
