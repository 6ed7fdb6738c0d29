// The page. Each screen is a view with an address, in one of the files that are imported here.
import calls { CallError }
import icons { Icon }
import router
import site
import ./layout { Layout }
import ./account_screen
import ./case_screen
import ./cases_screen
import ./load_screen
import ./overview_screen
import ./people_screen
import ./release_screen
import ./releases_screen
import ./reset_screens
import ./welcome { Welcome }

const config = site.Config {}

// This takes a screen's place if there's no such address, or if a query that the screen awaits is
// refused.
view ErrorPage(error: CallError) at else in Layout {
  // If a session has just ended, the layout is already offering a sign-in.
  if error.kind is :signed_out and not Server.session_ended {
    <Welcome/>
  } else {
    <div class="stack refusal">
      <Icon name={if error.kind is :forbidden { icons.lock } else { icons.anchor }}/>
      <h1>{error.message}</h1>
      if not router.segments().is_empty() { <a href="/">"Go to the overview"</a> }
    </div>
  }
}
