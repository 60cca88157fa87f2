// Signing in and signing out. Signing in loads the page afresh, at the same address.
import calls
import router
import ../../src/account
import ./layout { Field, Shell }

// A visitor's query is refused, which shows the form. Once they've signed in, this sends them on.
view SignInScreen() at "/sign-in" in Shell {
  live name = await Server.account.my_name()

  task go_on { router.replace("/") }

  <main class="flow">"Kia ora, {@name}."</main>
}

pub view SignInForm() {
  <div class="card stack sign-in">
    <hgroup><h1>"Staff sign-in"</h1><p>"You don't need an account to read the guide."</p></hgroup>
    <form on.submit={await Server.account.sign_in(form)}>
      <Field label="Email" name="email" type="email" required autocomplete="username"/>
      <Field
        label="Password"
        name="password"
        type="password"
        required
        autocomplete="current-password"
      />
      <button class="primary">"Sign in"</button>
      // This loads a new page, so that SignInAgain doesn't stay over it.
      <a href="/forgot-password" rel="external">"Forgot your password?"</a>
    </form>
  </div>
}

// For a session that ends while a screen is open. The same member signs in with no reload.
pub view SignInAgain() {
  // Escape does nothing, since there's no screen to go back to.
  <dialog aria-label="Sign in again" class="sign-in-again" on.cancel={}>
    <SignInForm/>

    // This follows the form so that it doesn't get the focus, where a typed space would press it.
    <div class="row">
      <p>"Your session has ended."</p>
      <button class="end" on.click={Nav.reload()}>"Continue as a visitor"</button>
    </div>
  </dialog>
}

// Staff may share a computer, so an unsaved example doesn't stay on it once they've signed out.
// `erase_unsent_at_sign_out` won't do, since it also erases one when a session merely ends.
pub fn sign_out() {
  erase_drafts()
  Server.sign_out("/")
}

// A sign-out waits for a save that's on its way, whose draft is stored again if that fails.
task erase_drafts_again { await calls.at_sign_out(() => erase_drafts()) }

// They're all that this page has in that area. `drafts.discard` would leave one that's being sent.
fn erase_drafts() {
  for key in Storage.keys(:unsent) { _ = Storage.set(:unsent, key, none) }
}
