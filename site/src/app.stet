// The page. Each screen is a view with an address.
import calls { CallError }
import site
import ./layout { Layout }
import ./account_screen { ChooseOwnPassword }
import ./assignment_screen
import ./assignments_screen
import ./home_screen
import ./overview_screen
import ./people_screen
import ./practice_screen
import ./pupils_screen
import ./reset_screens
import ./settings_screen
import ./skills_screen
import ./welcome { Welcome }
import ./work_screens

const config = site.Config {}

// This takes a screen's place if there's no such address, or if a query that the screen awaits is
// refused.
view ErrorPage(error: CallError) at else in Layout {
  // If a session has just ended, the layout is already offering a sign-in.
  if error.kind is :signed_out and not Server.session_ended {
    <Welcome/>
  } else if error.code == "temporary_password" {
    <ChooseOwnPassword/>
  } else {
    <main class="flow narrow">
      <h1>{error.message}</h1>
      <a href="/">"Go to the first page"</a>
    </main>
  }
}
