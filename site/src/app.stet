// The page. Each screen is a view with an address, in one of the files that's imported here.
import calls { CallError }
import site
import ./accepted_screen
import ./account_screen
import ./day_screen
import ./home_screen
import ./inbox_screen
import ./layout { Brand, Layout }
import ./month_screen
import ./my_claims_screen
import ./new_list_screen
import ./pay_run_screen
import ./pay_runs_screen
import ./people_screen
import ./rates_screen
import ./repeat_screen
import ./reset_screens
import ./review_screen
import ./school_screen
import ./schools_screen
import ./send_screen
import ./sign_in { SignInForm }
import ./start_screens

// The computer may be a school's, so an unsaved day doesn't stay on it after a sign-out.
const config = site.Config { erase_unsent_at_sign_out: true }

// This takes a screen's place if there's no such address, or if a query that the screen awaits is
// refused.
view ErrorPage(error: CallError) at else in Layout {
  <main class="flow doorway">
    <Brand/>

    // If a session has just ended, the layout is already offering a sign-in.
    if error.kind is :signed_out and not Server.session_ended {
      <p class="muted">
        "Tick the schools that you visited, and claim the miles beyond your commute."
      </p>
      <SignInForm/>
    } else {
      <h1>{error.message}</h1>
      <a href="/">"Back to the start"</a>
    }
  </main>
}
