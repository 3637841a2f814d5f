// The page. Each screen is a view with an address.
import calls { CallError }
import messages
import site
import ./layout { Layout, LobbyFrame }
import ./account_screen
import ./catalog_screen
import ./class_screen
import ./classes_screen
import ./editor_screens
import ./exercise_screen
import ./exercises_screen
import ./homework_screens
import ./people_screen
import ./progress_screen
import ./reset_screens
import ./review_screen
import ./round_screen
import ./welcome { Welcome }
import ./worksheet_screen

const config = site.Config {}

// This takes a screen's place if there's no such address, or if a query that the screen awaits is
// refused.
view ErrorPage(error: CallError) at else in Layout {
  <LobbyFrame>
    // If a session has just ended, the layout is already offering a sign-in.
    if error.kind is :signed_out and not Server.session_ended {
      <Welcome/>
    } else {
      <h1>{error.message}</h1>
      <a href="/">{say(:home)}</a>
    }
  </LobbyFrame>
}

table Say | text: Literal? {
  home    | `Back to the start`
}

Say is translated
