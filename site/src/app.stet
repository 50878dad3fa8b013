// The page. Each screen is a view with an address, in one of the files that's imported here.
import calls { CallError }
import site
import ./layout { Doorway }
import ./account_screen
import ./exhibition_screen
import ./guide_screen
import ./home_screen
import ./people_screen
import ./plan_screens
import ./reset_screens
import ./welcome { Welcome }

// A screen that the server drew ahead would look ready too soon on a slow connection. It could then
// drop a press, or go blank while the script drew it again.
const config = site.Config { render: :in_browser }

// This takes a screen's place if there's no such address, or if a query that the screen awaits is
// refused.
view ErrorPage(error: CallError) at else in Doorway {
  // If a session has just ended, the layout is already offering a sign-in.
  if error.kind is :signed_out and not Server.session_ended {
    <Welcome/>
  } else {
    <h1>{error.message}</h1>
    <a href="/">"Go to the exhibitions"</a>
  }
}
