// The page. Each screen is a view with an address, in one of the files that's imported here.
import calls { CallError }
import messages
import router
import site
import ../../src/account
import ./layout { Doorway, Layout }
import ./account_screen
import ./compare_screen
import ./correction_screen
import ./matchup_screen
import ./people_screen
import ./register_screen
import ./repairs_screen
import ./reset_screens
import ./results_screen
import ./review_screen
import ./sheet_form
import ./sheet_screen
import ./sheets_screen
import ./square_screen
import ./shell { Shell }
import ./sign_in { SignInForm }

const config = site.Config {}

table Say    | text: Literal? {
  welcome    | `Was it the eggs, or the machine?`
  no_account | `No account yet? Ask your manager to invite you.`
  go_home    | `Back to the start`
}

Say is translated

// Each person starts where their work is.
view Home() at "/" in Shell {
  live profile = await Server.account.profile()

  task go_to_work {
    router.replace(if @profile.is_manager { "/results" } else { "/sheets" })
  }
}

// This takes a screen's place if there's no such address, or if a query that the screen awaits is
// refused.
view ErrorPage(error: CallError) at else in Layout {
  // If a session has just ended, the layout is already offering a sign-in.
  if error.kind is :signed_out and not Server.session_ended {
    <Doorway heading={say(:welcome)}>
      <SignInForm/>
      <p class="muted">{say(:no_account)}</p>
    </Doorway>
  } else {
    <Doorway heading={error.message}><a href="/">{say(:go_home)}</a></Doorway>
  }
}
