// The page. Each screen is a view with an address. Its file has to be imported here.
import calls { CallError }
import drafts
import ./layout { Shell }
import ./account_screen
import ./calculator_screen
import ./example_editor_screens
import ./example_screen
import ./example_year_editor_screen
import ./examples_screen
import ./guide_screen
import ./people_screen
import ./reset_screens
import ./review_screen
import ./sign_in { SignInForm }
import ./year_screen
import ./years_screens

// This takes a screen's place if there's no such address, or if a query that the screen awaits is
// refused.
view ErrorPage(error: CallError) at else in Shell {
  <main class="flow narrow">
    // If a session has just ended, the layout is already offering a sign-in.
    if error.kind is :signed_out and not Server.session_ended {
      <SignInForm/>
    } else {
      <h1>{error.message}</h1>
      <a href="/">"Back to the guide"</a>

      // If an example is deleted under a writer, they can still copy what they had written.
      <drafts.UnsavedDrafts/>
    }
  </main>
}
