// Where the page starts. A screen only gets its address if its file is imported here.
import calls { CallError }
import site
import ./layout { Doorstep, Layout }
import ./account_screen
import ./check_screen
import ./home_screen
import ./keys_out_screen
import ./lodge_screen
import ./mismatches_screen
import ./people_screen
import ./pouch_screen
import ./reset_screens
import ./sign_in { SignInForm }

const config = site.Config {}

// This takes a screen's place if there's no such address, or if a query that the screen awaits is
// refused.
view ErrorPage(error: CallError) at else in Layout {
  <Doorstep>
    // If a session has just ended, the layout is already offering a sign-in.
    if error.kind is :signed_out and not Server.session_ended {
      <SignInForm/>
    } else {
      <h1>{error.message}</h1>
      <a href="/">"Back to the keys"</a>
    }
  </Doorstep>
}
