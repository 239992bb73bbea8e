// The page. Each screen is a view with an address, in one of the files that's imported here.
import calls { CallError }
import icons { Icon }
import site
import ./layout { Layout }
import ./account_screen
import ./gallery_screen
import ./painting_screen
import ./people_screen
import ./pigments_screen
import ./reset_screens
import ./spot_screen
import ./welcome { Welcome }

// An instrument's computer is often shared, and a draft may hold findings.
const config = site.Config { erase_unsent_at_sign_out: true }

// This takes a screen's place if there's no such address, or if a query that the screen awaits is
// refused.
view ErrorPage(error: CallError) at else in Layout {
  // If a session has just ended, the layout is already offering a sign-in.
  if error.kind is :signed_out and not Server.session_ended {
    <Welcome/>
  } else if error.code == "newcomer" {
    <Waiting/>
  } else {
    <div class="notice-page">
      <h1>{error.message}</h1>
      <a href="/">"Go to the paintings"</a>
    </div>
  }
}

view Waiting() {
  <div class="notice-page">
    <Icon name={icons.hourglass}/>
    <h1>"You're nearly in"</h1>
    <p>
      "The lab's findings are for its own people. Ask a senior scientist to let you in, and this page will open by itself."
    </p>
  </div>
}
