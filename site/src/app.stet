// The page. Each screen is a view with an address, in a file of its own that has to be imported
// here.
import calls { CallError }
import site
import ./layout { Doorway, Layout }
import ./account_screen
import ./booking_screen
import ./edit_screen
import ./event_screen
import ./home_screen
import ./kitchen_screen
import ./people_screen
import ./reset_screens
import ./sign_in { SignInForm }

// A booking's draft has a client's details, and an office's computer may be shared.
const config = site.Config { erase_unsent_at_sign_out: true }

// This takes a screen's place if there's no such address, or if a query that the screen awaits is
// refused.
view ErrorPage(error: CallError) at else in Layout {
  // If a session has just ended, the layout is already offering a sign-in.
  if error.kind is :signed_out and not Server.session_ended {
    <Doorway><SignInForm/></Doorway>
  } else {
    <div class="empty">
      <h1>{error.message}</h1>
      <a href="/">"Go to your events"</a>
    </div>
  }
}
