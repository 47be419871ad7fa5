// A user's own account.
import ../../src/account
import ./layout { Field, Shell }

view AccountScreen() at "/account" in Shell {
  <title>"Your account"</title>
  <h1>"Your account"</h1>
  <ChangePasswordForm/>
}

// Takes the place of every screen for a pupil who has signed in with a temporary password.
pub view ChooseOwnPassword() {
  <title>"Choose your own password"</title>
  <main class="flow narrow">
    <h1>"Choose your own password"</h1>
    <p>"Your current password is only temporary. Choose a new one that nobody else knows."</p>
    <ChangePasswordForm/>
    <button on.click={Server.sign_out("/")}>"Sign out"</button>
  </main>
}

view ChangePasswordForm() {
  var is_changed = false

  <form
    class="card short-form"
    on.submit={
      @is_changed = false
      await Server.account.change_password(form)
      form.reset()
      @is_changed = true
    }
  >
    <Field
      label="Current password"
      name="old_password"
      type="password"
      required
      autocomplete="current-password"
    />
    <Field
      label="New password"
      name="new_password"
      type="password"
      required
      autocomplete="new-password"
    />
    <button class="primary">"Change password"</button>
    <p role="status">
      if @is_changed { "Your password has been changed." }
    </p>
  </form>
}
