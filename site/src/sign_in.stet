// Signing in and joining. Either one loads the page afresh, at the same address, so a friend who
// follows an invitation arrives at that court.
import calls
import ../../src/account
import ./how_to_play { HowToPlay }
import ./layout { Field, Seal }

pub view Welcome() {
  <main class="welcome">
    <div class="pitch">
      <Seal/>
      <h1>"Too Much Wax"</h1>
      <p>
        "Every letter at court passes through two pairs of hands, and either may be the forger's. A broken seal can be mended, but it always comes back a little heavier."
      </p>
      <p class="muted">"A game of secret roles for 4 to 10 courtiers, in three rounds."</p>
      <div><HowToPlay/></div>
    </div>
    <AccountForms/>
  </main>
}

view AccountForms() {
  var is_joining = false

  <div class="card stack sign-in">
    if @is_joining { <JoinForm/> } else { <SignInForm/> }
    <button on.click={@is_joining = not @is_joining}>
      if @is_joining { "I already have an account" } else { "Create an account" }
    </button>
  </div>
}

view SignInForm() {
  <h2>"Return to court"</h2>
  <form on.submit={await Server.account.sign_in(form)}>
    <Field label="Name" name="name" required autocomplete="username"/>
    <Field
      label="Password"
      name="password"
      type="password"
      required
      autocomplete="current-password"
    />
    <button class="primary">"Sign in"</button>
  </form>
}

view JoinForm() {
  action join(name: Text, password: Text) {
    skip if running

    await Server.account.join(name, password) catch error {
      if error.kind is :uncertain {
        fail calls.invalid("Your account may have been created. If you can't sign in, try again.")
      }

      if error.code == "taken" { fail calls.invalid("That name is taken.", field: "name") }
      if error.code == "bad-name" {
        fail calls.invalid("Try a plainer name, with no slashes.", field: "name")
      }

      fail error
    }
  }

  <h2>"Present yourself"</h2>
  <form on.submit={join(form)}>
    <Field label="Name" name="name" required autocomplete="username" autofocus/>
    <Field label="Password" name="password" type="password" required autocomplete="new-password"/>
    <small class="muted">
      "We don't ask for an email address, so a lost password can't be reset."
    </small>
    <button class="primary">"Join"</button>
  </form>
}

// For a session that ends while a screen is open. The same member signs in with no reload.
pub view SignInAgain() {
  // Escape does nothing, since there's no screen to go back to.
  <dialog aria-label="Sign in again" class="sign-in-again" on.cancel={}>
    <AccountForms/>

    // This follows the form so that it doesn't get the focus, where a typed space would press it.
    <div class="row">
      <p>"Your session has ended."</p>
      <button class="end" on.click={Nav.reload()}>"Continue as a visitor"</button>
    </div>
  </dialog>
}
