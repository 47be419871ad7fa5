// Where a teacher or an admin replaces a pupil's forgotten password.
import widgets/dialog { Dialog }
import widgets/toasts
import ../../src/pupils
import ./layout { Field }

// `children` is her username.
pub view PasswordDialog(class_id: Text?, pupil_id: Text, name: Text, children: view(), on.close) {
  <Dialog aria-label="Help {name} sign in" on.close={on.close()}>
    <form
      data-never-store=""
      on.submit={
        await Server.pupils.set_password(class_id, pupil_id, form)
        toasts.show("{name} can sign in with the new password.", kind: :success)
        on.close()
      }
    >
      <h2>"Help {name} sign in"</h2>
      <p>"Their username is " <strong>children()</strong> "."</p>
      <Field
        label="New password"
        hint="It's temporary: once they've signed in with it, they have to choose their own. This signs them out everywhere."
        name="password"
        required
        autocomplete="off"
        autocapitalize="none"
      />
      <footer>
        <button type="button" on.click={on.close()}>"Close"</button>
        <button class="primary">"Set password"</button>
      </footer>
    </form>
  </Dialog>
}
