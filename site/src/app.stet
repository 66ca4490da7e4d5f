// The page. Each screen is a view with an address. To add one, write it in a file of its own and
// import that file here.
import calls { CallError }
import site
import ./layout { Layout }
import ./account_screen
import ./boxes_screen
import ./changes_screen
import ./collect_screen
import ./home_screen
import ./household_screen
import ./interview_screens
import ./names_screen
import ./own_households_screen
import ./people_screen
import ./reset_screens
import ./setup_screen
import ./variety_screen
import ./villages_screen
import ./welcome { Welcome }

// Officers share devices, and the next one could read whatever is left in the browser.
const config = site.Config { erase_unsent_at_sign_out: true }

// This takes a screen's place if there's no such address, or if a query that the screen awaits is
// refused.
view ErrorPage(error: CallError) at else in Layout {
  // If a session has just ended, the layout is already offering a sign-in.
  if error.kind is :signed_out and not Server.session_ended {
    <Welcome/>
  } else {
    <main class="flow narrow">
      <h1>
        if error.kind is :forbidden { "That screen is only for curators." } else { {error.message} }
      </h1>
      <a href="/">"Back to the survey"</a>
    </main>
  }
}
