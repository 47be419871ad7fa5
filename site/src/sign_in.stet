// Signing in and joining. Either one loads the page afresh, at the same address.
import ../../src/account
import ../../src/enrollment
import ./layout { Field }

pub view SignInForm() {
  var is_joining = false

  <div class="card stack sign-in">
    if @is_joining { <JoinForm/> } else { <PasswordForm/> }
    <button on.click={@is_joining = not @is_joining}>
      if @is_joining { "I already have an account" } else { "I'm new, and I have a class code" }
    </button>
  </div>
}

view PasswordForm() {
  <h2>"Welcome back"</h2>
  <form on.submit={await Server.account.sign_in(form)}>
    <Field
      label="Username or email"
      name="login"
      required
      autocomplete="username"
      autocapitalize="none"
    />
    <Field
      label="Password"
      name="password"
      type="password"
      required
      autocomplete="current-password"
    />
    <button class="primary">"Sign in"</button>
    // This loads a new page, so that SignInAgain doesn't stay over it.
    <a href="/forgot-password" rel="external">"Forgot your password?"</a>
  </form>
}

view JoinForm() {
  <h2>"Join your class"</h2>
  <form on.submit={await Server.enrollment.sign_up(form)}>
    <Field label="Class code" name="code" required autocomplete="off" autofocus/>
    <Field label="Your name" name="name" required autocomplete="name"/>
    <Field
      label="Choose a username"
      name="username"
      required
      autocomplete="username"
      autocapitalize="none"
    />
    <Field
      label="Choose a password"
      hint="Use at least 8 letters. Three short words work well."
      name="password"
      type="password"
      required
      autocomplete="new-password"
    />
    <button class="primary">"Join my class"</button>
  </form>
}

// For a session that ends while a screen is open. The same member signs in with no reload.
pub view SignInAgain() {
  // Escape does nothing, since there's no screen to go back to.
  <dialog aria-label="Sign in again" class="sign-in-again" on.cancel={}>
    <SignInForm/>

    // This follows the form so that it doesn't get the focus, where a typed space would press it.
    <div class="row">
      <p>"Your session has ended."</p>
      <button class="end" on.click={Nav.reload()}>"Continue as a visitor"</button>
    </div>
  </dialog>
}
